# readahead
A Stet package that reads a file on a simulated slow disk. It picks out interleaved streams that move forward, backward or by a regular jump, and fills a fixed set of buffers ahead of each. A stream's window widens when its guesses are used, and shrinks when they aren't.

Add it with `stet add PATH_TO_THIS_FOLDER local/readahead`. The first `stet add` takes a minute or more, so don't take it for a hang. Then:

```stet
import local/readahead { Reader, SimulatedDisk }

fn main() {
  file = List.filled_by(1 << 20, i => u8.wrap(i))
  var reader = Reader.new(SimulatedDisk.new(file))
  var record = [u8(0); 512]
  for at in 0..reader.size() by 10_000 {
    size = reader.read(at, edit record)
    if record[..size] != file[at..at + size] { panic("wrong bytes") }
    reader.pass_time(2ms)  // Guesses arrive while the program works.
  }

  counts = reader.close()
  Console.print("{counts.waits} waits, {counts.waits_avoided} avoided, {counts.bytes_in_vain} bytes in vain")
}
```

This prints `3 waits, 102 avoided, 0 bytes in vain`.

| Call | What it does |
|-|-|
| `SimulatedDisk.new(contents, settings)` | Makes a disk that holds one file. Its time is simulated, so nothing sleeps. |
| `Reader.new(disk, settings)` | Takes the disk, and allocates the buffers. |
| `read(at, edit into)` | Fills `into` and returns the number of bytes, which is short only at the end of the file. |
| `will_read(at, size)` | Starts fetching a range, and returns how many of its bytes are in a buffer or on their way. It never waits. |
| `pass_time(time)` | Stands for the caller's own work, during which the disk fetches guesses. |
| `counts` | Waits, waits avoided, time waited, requests sent, and the bytes that were fetched, guessed, used and in vain so far. |
| `streams()` | Each stream's pattern, position and window. |
| `close()` | Returns the final counts, in which guesses that were never read are all in vain. |

Both kinds of settings are optional.

| `Settings` | Default | |
|-|-|-|
| `block_size` | 4096 | The size of a buffer. It has to be a power of two. |
| `buffers` | 512 | Guesses may hold up to half. Allow at least two for each stream that you interleave. |
| `max_streams` | 8 | Any others are read without guesses. If over four times as many take turns, none is spotted. |
| `max_window` | 32 | In blocks, for each stream. 0 turns off the streams' guesses, but not `will_read`. |
| `max_request` | 1 | The most blocks that one request may cover. It may be larger than the window or the buffers. |

`DiskSettings` has `latency` (1 ms), `jitter` (none) and its `seed`, `bytes_per_second` for each request (200 million), and `depth`, the number of requests at once (8). With `keeps_log: true`, `reader.disk.log` lists every request.

## Saying what you're about to read
If you know where your next reads are, as when an index tells you, they needn't follow a pattern. Call `will_read` a few reads early:

```stet
for n, at in places {
  if places.get(n + 6) is some(later) { _ = reader.will_read(later, record.size) }
  _ = reader.read(at, edit record)
  reader.pass_time(200us)
}
```

- It sends for the range's missing blocks, lowest first, and joins neighbors as far as `max_request` allows. The range may have any size, and what's past the end of the file is ignored.
- It stops at the first block that it can't send for now, and queues nothing. That's when the disk has no room, the guesses have no free buffer, or the buffers can't hold any more of the range at once.
- It returns how many bytes, from `at` on without a break, are now in a buffer or on their way. Ask again later for the rest. An empty range gives 0.
- Its requests are guesses, in the log and in the counts. The first read to use one of its blocks without waiting is a wait avoided.
- It isn't a read. It starts or moves no stream and changes no window, and your reads teach the streams as they do without it.

It has limits:
- **Its blocks aren't kept for you.** Once they arrive, their buffers are reused in turn like any others. So read a range before half of `buffers` have gone to other blocks.
- **It shares the guesses' half of the buffers with the streams,** and takes none from them. Eight full windows fill that half by default, even for a while after their streams have stopped. If you mix the two, allow more `buffers`.
- **It pushes out no block that a stream is partway through,** which for reads that overlap is all of the latest. So those leave it fewer buffers. Only one block is kept for a stream whose reads are too large for the spare buffers.
- **A real request can wait behind its guesses,** and so can a stream's, since they aren't called back.

## Choosing `max_request`
A request pays the disk's latency once, and takes one place in its depth, however many blocks it covers. The blocks that a read lacks are joined where they're neighbors, and so are a stream's next guesses.

Raise the setting if you scan or make reads of several blocks, and the disk's latency or depth is what keeps you waiting. Half of `max_window` is a good start, which is 16 by default. A scan in small pieces gains nothing from more, unless you widen its window too. Reads of single blocks that aren't neighbors gain nothing at all.

A stream may hold guesses back to make a larger request, but never while over half of its window is empty, or if its next read needs them. So at any pace, the requests of a long scan that runs alone average at least nine tenths of `max_request` or of half of `max_window`, whichever is less. That takes:
- reads of at most half of `max_window`, and at most `max_request` × the disk's `depth` blocks
- `buffers` of twice `max_window` and a read's blocks together, since a read that waits takes its own out of the guesses' half

A stream whose share of the buffers is half of its window or less can't hold back, and may go a block at a time.

It has costs:
- **A real request can wait longer behind a large guess,** which isn't called back. A read that needs one block of a request also waits for all of it.
- **On a deep disk, a few large requests can take longer than many small ones,** since each moves its bytes at `bytes_per_second`. At depth 64, a scan of 16 MiB with no pauses waits 130 ms with `max_request` 1, and 175 ms with 16.
- **A stream that's holding back may be only half a window ahead.** If it only just kept up before, widen `max_window`.

## What's spotted, and what isn't
A jump may be regular in bytes, or in whole blocks, as when you read one record from every tenth page at any offset. A stream that changes its jump is followed at the new one.
- A jump that's regular in neither bytes nor blocks isn't spotted.
- If a jump is regular only in blocks, a read that runs over into a block that wasn't guessed may wait, unless it's in a table (below).
- A stream that's spotted can still keep waiting, if its window or its share of the buffers is smaller than one of its reads, or if its steps come further apart than its patience (NOTES.md).
- Where the reads of different streams cross and can't be told apart, a read may be taken for the wrong stream's, and the guess that follows may be wrong. Long reads that overlap and differ in size look like such streams, and may be followed as several.

### Records
You may read a record's header first, and then either the whole record or only the bytes after the header. The two count as one read, so a stride that stops waiting if you read each record at once also does that way, forward or backward. It takes a few more records to learn. Allow `buffers` of four times a record's blocks for each stream, since the record has to stay in its buffers between the two, and a `max_window` of at least a record's blocks.

If a jump is regular in bytes, the records may differ in length. Each is guessed to be as long as the longest of the 16 before the stream's latest.
- **The limit.** A length is passed over, for the next longest, if those 16 would have left more than half of its blocks unread. So rare long records wait, and the short ones aren't fetched at their length. With a steady mix of lengths, about half of what's guessed is used, or more.
- **A record that's longer than its guess may wait.** With lengths that are spread evenly, that's about 1 in 100 if they go up to 16,000 bytes, and 1 in 10 if they go up to 60,000. If the records get longer for good, it takes up to 8 of them to change the guess, and the guesses that have been made by then stay short.
- **The unread end of a shorter one is fetched in vain,** which can double the disk's work. It doesn't narrow the window, as skipping a record does.
- **Going forward, a header can be missed** if it lies in the block where the record before it ended. Where lengths differ too, that can keep a stride waiting, as it did in about 1 of 6,000 drawn ones.

### Tables
Say that a table has two to eight columns, which all have the same jump in bytes, forward or backward. You read it row by row and left to right, with one read of at most a block for each column. With the default disk, the default settings apart from `max_request`, and a pause of 2 ms after each read, no read waits after the first 100 rows if either of these is true:
- Each column starts three or more blocks after the one before. That includes the gap from a row's last column to the first of the row after it in the file.
- Each column starts exactly one block after the one before, and the jump is at least three blocks for each column. It's the same if each column is a whole block of the file, and you read it in several pieces.

That holds even where the reads also start in evenly spaced blocks, and run over into the next. The gaps between the columns aren't fetched, apart from a few wrong guesses while the table is being learned. `streams()` may give a stream for each column, or one for several.

Wider or tighter tables may keep waiting. So may a table that has other reads among its rows, or a column whose width changes from row to row.

## The demo and the benchmark
`stet build demo/main.stet -o tmp/demo && tmp/demo` makes 2,000 reads of 512 bytes in each of several ways:

```text
                    waits without      waits with  avoided  KiB in vain
forward              250 (255 ms)        3 (2 ms)      247          128
backward             250 (255 ms)        3 (2 ms)      247          128
strided            2000 (2042 ms)    285 (191 ms)     1715           60
all three in turn    834 (851 ms)     107 (27 ms)      727          104
short runs           367 (374 ms)    357 (364 ms)       10           68
scattered          1799 (1836 ms)  1800 (1837 ms)        0           32
```

It then scans 16 MiB with no pauses, on a disk of depth 1:

```text
max_request  requests           waits
          1      4096  4096 (4182 ms)
          4      1027  1027 (1110 ms)
         16       263    263 (346 ms)
```

Last, it looks up 2,000 records of 64 bytes that follow no pattern, with a pause of 200 µs after each. With `will_read`, each is announced six reads early:

```text
will_read           waits  avoided
without    1999 (2040 ms)        1
with             3 (3 ms)     1997
```

Guesses aren't free. A run that ends leaves up to a window of them unused, so runs of 5 to 32 blocks fetch about twice what they read. On a disk of depth 1, with a caller that never pauses, there's nothing to gain unless requests are joined, and runs of 5 blocks take 40% longer.

bench/main.stet is built the same way, and times the package's own work on a file of 1 GiB. On one machine, a buffered read of 16 bytes took about 10 ns, and a read that needed a new block of 4 KiB took 0.6 to 0.9 µs, with the simulated disk's copying.

bench/load.stet is the load that the package was tuned on, with a pause of 1 to 200 µs after each read. These times are for one pass, with the caller's own work, and vary by a third on a shared machine:

| Way | Reads | Copied to buffers | Before tuning | Now |
|-|-|-|-|-|
| Forward scan | 5.2 million | 1 GiB | 370 ms | 260 ms |
| Backward scan | 5.2 million | 1 GiB | 400 ms | 280 ms |
| Eight streams, with lookups | 2 million | 3.6 GiB | 1,090 ms | 730 ms |
| Merge of 64 runs | 4.8 million | 1 GiB | 1,390 ms | 340 ms |
| Jumps and short runs | 17 million | 17.5 GiB | 4,060 ms | 2,790 ms |

That machine's memory takes about 0.11 s for each GiB that's copied, which is most of what's left in the third and last. Besides the file, a reader needs its buffers (2 MiB by default, and less for a smaller file) and about 70 KiB.

## What's proved, and what's tested
These are proved for any file, settings and series of calls. None of them says that a pattern is spotted, or that your reads stop waiting. The claims are on `Reader`, in readahead.stet, apart from those on what a request covers (`Fetcher.fetch`) and on holding back and strides in bytes (`Stream`).

A stream *moves* when it takes a read as its next step, as a later one, or as the rest of a record whose header was its latest step. Its age is counted in reads that go to another block, and not in time, so a pause never ages it.
- **Bytes.** A read gives exactly the file's bytes, as many as were asked for or as the file has left, and leaves the rest of `into` alone.
- **Real requests go first.** Once a read has sent a guess, it sends no real request, and `pass_time` and `will_read` send only guesses. A guess never takes a buffer that's reserved for real requests. But a read can still wait behind a guess that was sent before it began.
- **Requests.** No request covers more than `max_request` blocks, or a block that's in a buffer or on its way. It covers whole blocks, except at the end of the file. A real request has only blocks that the read lacks, and a guess has none of those.
- **`will_read`.** It leaves the clock and the streams as they were, and changes no count but the requests and the bytes fetched, guessed and in vain. It sends only for blocks of its range. When it returns, every byte that its answer covers is in a buffer or on its way, and the range's next byte isn't. Those bytes may be pushed out before you read them, and they may push out others that you need.
- **Holding back.** A stream is never in the state of holding back while over half of its window is empty. That it then gets its guesses is only tested.
- **No panic, and no hang.** `Reader.new`, `read`, `will_read`, `pass_time`, `streams` and `close` never panic, unless memory runs out, and every loop ends. So a read always gets a buffer, and never waits on an idle disk. The buffers' memory is at most `buffers` × `block_size`, and its size never changes.
- **Backing off.** Each time that a stream stays still for longer than its patience (over 256 reads of other blocks, by default), the most that its window can be is halved. A stream that moves past a guess without reading it has its window at least halved, unless the guess was for the unread end of a record. For a stride in bytes, a step that keeps to the jump never narrows the window, whatever its length, and one that leaves out the next record halves it, if the block where that starts was guessed and isn't read. Which guesses are an unread end is otherwise only tested, as is a backward scan's winning back what a header cost it. A stream never has more guesses than its window, or a window above `max_window`.
- **Widening.** When a stream moves and skips no guess, its window gains at least a block for each guess that the read uses, up to `max_window`. When else a window widens is only tested.
- **Sharing.** A stream is *starved* if it has no guess, though it has taken three steps and has room for one in its window and in the file. Between calls, while the disk has room, no stream that has been still for longer than a starved one has more than one guess. Which guess is given up, and that the starved stream gets its buffer, is only tested.
- **Counts.** The bytes guessed are exactly those used, those in vain and those still unread in a buffer, and `close` counts the last as in vain. A read during which the clock moved is counted as a wait, with its time. A read is a wait avoided just when it isn't a wait and it adds to `bytes_used`. Counts stop at 2^56.

The proofs stop short of these, which are only tested. REVIEWS.md has cases that the tests miss, in which scans with few buffers keep waiting.
- **Spotting patterns:** when a stream starts, which reads are moves, whether a read fits a pattern, and which blocks are guessed. The proofs above would hold for a reader that never guessed. Tests have each pattern alone, generated mixes of up to eight streams in separate parts of the file, and scans that follow other reading of the same blocks. Others draw a change of jump, in bytes or in blocks, and check that the reads stop waiting and end up as one stream. "What's spotted, and what isn't", above, has the limits.
- **Records.** Tests draw up to eight strides, and check that those that stop waiting also do with their headers read first. Others draw series of lengths, and check that the reads stop waiting if they fill half of the longest, and that in any case about half of what's guessed is used, or more.
- **Tables.** Tests draw tables that fit the rule above, alone, after another table, among streams that have stopped and with columns that are almost evenly spaced. They check that no read waits after 100 rows, and for a table alone, that little is fetched in vain.
- **Joining.** The proofs would hold for a reader that never joined its guesses. Tests draw scans, paces and disks, and check the average request. The drawn tests of jumps, tables and sharing run with joined requests and without, and another checks that jumps that stop waiting without them also do with them.
- **How far `will_read` gets.** The proofs would hold for one that never sent anything. Tests check that it goes lowest first, joins neighbors, stops only where it has to, and pushes out neither the blocks that it answers for nor one that a stream is partway through. Others check that a second pass teaches the streams the same with it as without, and that drawn jumps, tables and scans of overlapping reads still stop waiting. The generated workloads below run with it and without.
- **A program that never calls `will_read`** is unaffected by it. The load in bench/ has to give the same bytes and counts as it did before there was such a call.
- **The counts match the disk.** Generated workloads, with few buffers and a disk that answers out of order, work out the requests, the bytes fetched, guessed and used, and the waits, from the disk's log.
- **The finer rules in NOTES.md,** such as trials, how many buffers the guesses give up, which stream gets the next guess and the order in which buffers are reused. On generated workloads, every request, count and stream is compared with those of a plain version, tests/plain.tests. That also shows that the shortcuts change no count.
- **The disk's timing.** It's proved that its clock never goes back, and that of the transfers that end first, the one that was sent first arrives first. How long a request takes is only tested.

The ranges of settings, offsets and sizes are checked at run time, in the caller's code. A negative offset panics there, and so does a size over 2^56, such as `Int.max_value()`.

`stet add` reports no panics or guards in the package. It does list 10 loops that may not end, since it doesn't use the claims that show that they do. To rely on those proofs, write `claim terminates` or `claim never panics` on your own function. A `must terminate` or `must not panic` line in your program is still refused.
