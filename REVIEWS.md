# Reviews

## 2027-01-07, of e64be3d
I found four bugs. All are about waits or time: no read gave a wrong byte, and no call panicked or hung on input in its range.

### What I tried
I ran these through a caller of my own. It checked the bytes of every read, but only the first kind had a file of random bytes:
- 51,000 short runs of reads and `will_read` with extreme settings, such as an empty file, one buffer, blocks of 1 byte, and sizes and limits of 2^56. Nothing failed.
- 21,000 mixes of up to eight scans and jumps, in separate parts of the file. All stopped waiting.
- 13,000 workloads, each with its reads announced and without. The streams had the same patterns, positions and windows after every read.
- About 20,000 scans at drawn paces, against README.md's rule on the average request. All kept to it.
- 138,000 tables that fit README.md's rule. One of 113,000 general ones failed, and 42 of 25,000 whose columns are within a few bytes of evenly spaced.
- By hand: lookups after large reads, overlapping reads, streams that have stopped, ranges larger than the buffers, and times with more and more buffers.

### Bugs, worst first
The settings and the disk are the defaults, and there's a pause of 2 ms after each read, unless it says otherwise.

**1. Some tables whose columns are almost evenly spaced keep waiting, or start again.** In row r, read at r × the jump + each offset, from left to right.

| Jump | Offsets | Bytes in a read | What it did from row 100 on |
|-|-|-|-|
| 102,410 | 4,032, 24,514, 44,996, 65,479, 85,961 | 16 | 315 waits, about one in every row up to row 413 |
| 81,940 | 4,034, 20,422, 36,809, 53,196, 69,586 | 67 | 105 waits, up to row 202 |
| 65,568 | 4,032, 20,425, 36,816, 53,208 | 67 | 2 waits in row 125, after none since row 2 |

- Right answer: no waits after the first 100 rows. Each column starts over three blocks after the one before, so the tables fit README.md's rule, and rule 10 in NOTES.md.
- It's the same with `max_request` 16.

**2. Lookups in a part of the file that was once read in a large piece turn off all guesses, for scans elsewhere and for `will_read`.** The file has 256 MiB. Read 64 MiB at 0, and then 64 MiB at 64 MiB. Lookup n, from 0, is the 64 bytes at 64 MiB + 64 × (x mod 2^20), where x is 48,271^(n + 1) mod (2^31 − 1).
- With a scan: for n from 0 to 3,999, read 4,096 bytes at 200 MiB + 4,096 × n, and then make lookup n. The scan stops waiting after two reads, but then waits in 1,127 of the rounds from 365 to 1,513. At round 700 its window is 32, and no stream has any guess.
- With `will_read` instead: make lookups 0 to 299, and pause for 1 s. `will_read(200 MiB, 100)` returns 0, though the disk is idle and no stream has a guess. If each of the next 2,000 lookups announces the one six further on, 1,372 of them wait.
- Right answer: what it gives without the two large reads, which is 2 waits for the scan, 100 from `will_read`, and 6 waits for the lookups. NOTES.md has the guesses give up buffers for a block that's "pushed out while it's still being read", but the large reads were over long before, and each lookup reads its record once.
- With pieces of 32 MiB, the scan waited 67 times, and with pieces of 16 MiB it was unharmed.

**3. `will_read` can keep a scan of overlapping reads waiting for good.** The file has 64 MiB, and `max_request` is 32. For n from 0 to 999, read 12,288 bytes at 4,096 × n. After each read, for k from 3n to 3n + 2, call `will_read(16 MiB + (k mod 40) MiB, 1 MiB)`. Pause for 5 ms after every call of either kind.
- Right answer: the scan stops waiting, by rule 9. README.md says that `will_read` pushes out no block that a stream is partway through. Without the calls the scan waits twice, and so does one of 8,192-byte reads with them.
- What it did: all 1,000 reads waited, though the stream ended with a window of 32 and 30 guesses.

**4. With many buffers, announcing the rest of the file before each read takes minutes.** The file has 256 MiB, `buffers` is 65,536 and `max_request` is 64. Read it in pieces of 1,024 bytes, with a pause of 50 µs after each. Before each read at `at`, call `will_read(at, size() - at)`.
- Right answer: a second or so. The range "may have any size", the scan takes 0.2 s without the calls, and only 1,024 requests are sent in all.
- What it did: it took 149 s. With pieces of 4,096 bytes, it took 0.3 s with 512 buffers, 2.2 s with 4,096, 8.4 s with 16,384 and 38 s with 65,536.

### For the owner to decide
README.md or NOTES.md names each of these gaps, but they could hurt a user.
- **Asking again for the rest can throw away all that was fetched.** I announced 4 MiB, by asking for the rest every 2 ms, and then read it in order. Every call succeeded, but all 4 MiB were fetched in vain and then fetched again. Nothing in the answers warns of that.
- **The advice to read a range "before half of `buffers` have gone to other blocks" doesn't hold for a large range.** Once `will_read(0, 2 MiB)` has returned 2 MiB, one read of 1 byte elsewhere pushes out the range's first block.
- **Waiting for `will_read` to succeed may never end.** After eight scans of 100 blocks each have stopped, `will_read` of 100 bytes elsewhere returns 0, and still does after an hour of `pass_time`. Only reads age the streams, so a caller that follows "ask again later" in a loop is stuck. One that goes on reading soon recovers: the ticket's case 6 then has 24 waits.
- **"Any size" stops at 2^56.** A size of `Int.max_value()`, meant as "to the end of the file", panics in the caller.
