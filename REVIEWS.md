# Reviews
Bugs 1, 2, 3, 5 and 7 have been mended since these were written. Bugs 4, 6 and 8 are still there.

## 2027-01-07, of e64be3d
I found four bugs. All are about waits or time: no read gave a wrong byte, and no call panicked or hung on input in its range.

### What I tried
I ran these through a caller of my own. It checked the bytes of every read, but only the first kind had a file of random bytes:
- 51,000 short runs of reads and `will_read` with extreme settings, such as an empty file, one buffer, blocks of 1 byte, and sizes and limits of 2^56. Nothing failed.
- 21,000 mixes of up to eight scans and jumps, in separate parts of the file. All stopped waiting.
- 13,000 workloads, each with its reads announced and without. The streams had the same patterns, positions and windows after every read.
- About 20,000 scans at drawn paces, against README.md's rule on the average request. All kept to it.
- 138,000 tables that fit README.md's rule. One of 113,000 general ones failed, and 42 of 25,000 whose columns are within a few bytes of evenly spaced.
- By hand: lookups after large reads, overlapping reads, streams that have stopped, ranges larger than the buffers, and times with more and more buffers.

### Bugs, worst first
The settings and the disk are the defaults, and there's a pause of 2 ms after each read, unless it says otherwise.

**1. Some tables whose columns are almost evenly spaced keep waiting, or start again.** In row r, read at r × the jump + each offset, from left to right.

| Jump | Offsets | Bytes in a read | What it did from row 100 on |
|-|-|-|-|
| 102,410 | 4,032, 24,514, 44,996, 65,479, 85,961 | 16 | 315 waits, about one in every row up to row 413 |
| 81,940 | 4,034, 20,422, 36,809, 53,196, 69,586 | 67 | 105 waits, up to row 202 |
| 65,568 | 4,032, 20,425, 36,816, 53,208 | 67 | 2 waits in row 125, after none since row 2 |

- Right answer: no waits after the first 100 rows. Each column starts over three blocks after the one before, so the tables fit README.md's rule, and rule 10 in NOTES.md.
- It's the same with `max_request` 16.

**2. Lookups in a part of the file that was once read in a large piece turn off all guesses, for scans elsewhere and for `will_read`.** The file has 256 MiB. Read 64 MiB at 0, and then 64 MiB at 64 MiB. Lookup n, from 0, is the 64 bytes at 64 MiB + 64 × (x mod 2^20), where x is 48,271^(n + 1) mod (2^31 − 1).
- With a scan: for n from 0 to 3,999, read 4,096 bytes at 200 MiB + 4,096 × n, and then make lookup n. The scan stops waiting after two reads, but then waits in 1,127 of the rounds from 365 to 1,513. At round 700 its window is 32, and no stream has any guess.
- With `will_read` instead: make lookups 0 to 299, and pause for 1 s. `will_read(200 MiB, 100)` returns 0, though the disk is idle and no stream has a guess. If each of the next 2,000 lookups announces the one six further on, 1,372 of them wait.
- Right answer: what it gives without the two large reads, which is 2 waits for the scan, 100 from `will_read`, and 6 waits for the lookups. NOTES.md has the guesses give up buffers for a block that's "pushed out while it's still being read", but the large reads were over long before, and each lookup reads its record once.
- With pieces of 32 MiB, the scan waited 67 times, and with pieces of 16 MiB it was unharmed.

**3. `will_read` can keep a scan of overlapping reads waiting for good.** The file has 64 MiB, and `max_request` is 32. For n from 0 to 999, read 12,288 bytes at 4,096 × n. After each read, for k from 3n to 3n + 2, call `will_read(16 MiB + (k mod 40) MiB, 1 MiB)`. Pause for 5 ms after every call of either kind.
- Right answer: the scan stops waiting, by rule 9. README.md says that `will_read` pushes out no block that a stream is partway through. Without the calls the scan waits twice, and so does one of 8,192-byte reads with them.
- What it did: all 1,000 reads waited, though the stream ended with a window of 32 and 30 guesses.

**4. With many buffers, announcing the rest of the file before each read takes minutes.** The file has 256 MiB, `buffers` is 65,536 and `max_request` is 64. Read it in pieces of 1,024 bytes, with a pause of 50 µs after each. Before each read at `at`, call `will_read(at, size() - at)`.
- Right answer: a second or so. The range "may have any size", the scan takes 0.2 s without the calls, and only 1,024 requests are sent in all.
- What it did: it took 149 s. With pieces of 4,096 bytes, it took 0.3 s with 512 buffers, 2.2 s with 4,096, 8.4 s with 16,384 and 38 s with 65,536.

### For the owner to decide
README.md or NOTES.md names each of these gaps, but they could hurt a user.
- **Asking again for the rest can throw away all that was fetched.** I announced 4 MiB, by asking for the rest every 2 ms, and then read it in order. Every call succeeded, but all 4 MiB were fetched in vain and then fetched again. Nothing in the answers warns of that.
- **The advice to read a range "before half of `buffers` have gone to other blocks" doesn't hold for a large range.** Once `will_read(0, 2 MiB)` has returned 2 MiB, one read of 1 byte elsewhere pushes out the range's first block.
- **Waiting for `will_read` to succeed may never end.** After eight scans of 100 blocks each have stopped, `will_read` of 100 bytes elsewhere returns 0, and still does after an hour of `pass_time`. Only reads age the streams, so a caller that follows "ask again later" in a loop is stuck. One that goes on reading soon recovers: the ticket's case 6 then has 24 waits.
- **"Any size" stops at 2^56.** A size of `Int.max_value()`, meant as "to the end of the file", panics in the caller.

## 2027-01-07, second review, of 40416b0
I found four more bugs, numbered on from those above. Again all are about waits or time: no read that I checked gave a wrong byte, and no call panicked.

### What I tried
I looked where the first review didn't: at reads of changing size, streams in the same part of the file, the fewest buffers that README.md allows, and more than eight streams. I used a caller of my own, in a project that took the package by `stet add`. The inputs below, apart from bug 8's, ran on a file of random bytes, with every read checked.
- 54,000 drawn workloads, with blocks of 64 bytes: streams that cross, follow each other, go at different rates, change their jump, keep to a jump only in blocks, or have stray reads among them, and single streams of large reads on various disks. In 58, a stream still waited late in the run, 18 times at most. I didn't look into those.
- A search through 42,000 repeating series of jumps, for one that gets around backing off. The worst fetched about 1.4 blocks in vain for each that it read.
- By hand: records read in two pieces, logs read backward, nested loops, hot blocks among a scan, merges of up to 500 runs, `will_read` for sorted and clustered lookups, and times with up to 4,096 streams or an unlimited window. The demo's numbers are those in README.md.

### Bugs, worst first
The file has 128 MiB, the settings and the disk are the defaults, and there's a pause of 2 ms after each read, unless it says otherwise. x(n) is 48,271^(n + 1) mod (2^31 − 1).

**5. A stride never stops waiting if you read each record's header and then the whole record.** For n from 0 to 999, read 16 bytes at n × the jump, and then the whole record, from the same place.

| Jump | Bytes in a record | Waits | In the last 500 records | Waits without the header reads |
|-|-|-|-|-|
| 100,000 | 16,000 | 999 | 500 | 5 |
| 65,536 | 8,000 | 506 | 250 | 3 |
| 10,000 | 500 | 84 | 37 | 3 |

- Right answer: it stops waiting, by rule 9, since the jump and both sizes never change. The first two do, after 19 and 17 waits, if the second read starts after the header. The third keeps waiting either way.
- The first ends as two streams with the right jump, and windows of 1 and 2, though it reads the same blocks of every record. README.md says that long reads that overlap "may be followed as several", but not that they keep waiting, and the other two have no long read.
- It's about the same with `max_request` 16, and the first is the same with pauses of 1 s.

**6. Scans that have the two buffers each that README.md asks for keep waiting.** The file has 16 MiB in the first two.
- One scan, with `buffers` 2: for n from 1 to 20,000, read 100 bytes at 2 MiB − 100 × n. It waited 481 times in 489 blocks. The same scan forward waits twice, and so does this one with 3 buffers.
- Eight scans, with `buffers` 16: for n from 0 to 9,999, and k from 0 to 7, read 100 bytes at k MiB + 100 × n. They waited 1,733 times, against 1,960 with no guesses at all. With 24 buffers they waited 772 times, with 28, 481, and with 32, 19.
- A merge, with `max_streams` 256 and the default 512 buffers: run k starts at k × 512 KiB. For n from 0 to 199,999, read the next 512 bytes of run x(n) mod 256. It waited 12,397 times, and 5,972 of those were in the second half. With 1,024 buffers, 8 were.
- Right answer: they stop waiting, by rule 9 and "Allow at least two for each stream that you interleave". README.md excuses a share of the buffers that's smaller than one read, but these reads are far smaller than a buffer, and none in the merge runs over.

**7. A stride in bytes never stops waiting if its records differ in length.** For n from 0 to 1,999, read 1 + (x(n) mod the limit) bytes at n × the jump. The backward one starts at 1,999 × 65,536.

| Jump | Limit | Waits | In the last 1,000 reads | Waits if each read is of the limit |
|-|-|-|-|-|
| −65,536 | 16,000 | 1,175 | 595 | 4 |
| 65,536 | 16,000 | 880 | 436 | 4 |
| 10,000 | 4,000 | 262 | 126 | 5 |

- Right answer: it stops waiting, by rule 9. README.md makes an exception for reads that run over only where the jump is regular "only in blocks", and for a width that changes only in a table, which has two or more columns. So reading fewer bytes shouldn't take over 200 times the waits. If that's meant, rule 9 and README.md have to say so.
- The sizes needn't be random. With a jump of 65,536, and reads of 100 and 5,000 bytes in turn, 603 of 2,000 waited.

**8. With a large `max_streams`, short strides take minutes.** The file has 256 MiB, `buffers` is 32,768, and the pause is 200 µs. For n from 0 to 2,499, and i from 0 to 19, read 64 bytes at 4,096 × (x(2n) mod 51,200 + i × (2 + x(2n + 1) mod 39)).
- Right answer: seconds at most, for 50,000 reads. It takes 0.2 s with `max_streams` 8, and README.md names no cost or limit for that setting. A merge of 4,096 runs, which needs such a setting, takes 0.4 s.
- What it did: it took 127 s with `max_streams` 4,096, 12 s with 1,024 and 0.9 s with 256. The 127 s are eight times what it waited for the simulated disk.

### For the owner to decide
- **A loop that fits in the buffers can be far slower with guesses than without.** With no pauses, for c from 0 to 199, and n from 0 to 499, read 8 bytes at 40,960 × n + 8 × c. That waits 13,946 times (14.2 s), and with `max_window` 0, 500 times (0.5 s). It never backs off, since nearly all of its guesses are used. A loop of 480 blocks is unharmed, and README.md's "Guesses aren't free" doesn't name this cost.
- **Raising `max_streams` can stop `will_read` from working,** even where there's no real stream. The ticket's case 6 has 983 waits with `max_streams` 256, and 3 with the default. README.md's warning on sharing the buffers speaks only of mixing the call with streams.
- **Raising it can also keep one plain stride waiting for most of each pass.** For c from 0 to 11, and n from 0 to 299, read 4,096 bytes at 65,536 × n + 4,096 × c. With `max_streams` 64, each of the last five passes waits 194 times. With the default, no pass waits more than 27 times.
