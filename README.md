# readahead
A program that reads slow storage in small pieces spends most of its time waiting. This Stet package watches your reads, works out where the next ones will be, and fetches those bytes before you ask for them. It can follow several series of reads at once, each going forward, backward or by a regular jump, and it backs off when what it fetches goes unused.

It reads from a simulated disk, which holds one file that never changes, and which never fails. The disk's time is simulated too, so nothing sleeps and every run gives the same counts.

## Reading a file
Add the package to your project with `stet add PATH_TO_THIS_FOLDER local/readahead`, which can take a minute or so. This program then reads 512 bytes from every 10,000 of a file:

```stet
import local/readahead { Reader, SimulatedDisk }

fn main() {
  file = List.filled_by(1 << 20, i => u8.wrap(i))
  var reader = Reader.new(SimulatedDisk.new(file))
  var record = [u8(0); 512]
  for at in 0..reader.size() by 10_000 {
    size = reader.read(at, edit record)
    if record[..size] != file[at..at + size] { panic("wrong bytes") }
    reader.pass_time(2ms)  // Guesses arrive while the program works.
  }

  counts = reader.close()
  Console.print("{counts.waits} waits, {counts.waits_avoided} avoided, {counts.bytes_in_vain} bytes in vain")
}
```

It prints `3 waits, 102 avoided, 0 bytes in vain`. The first three reads waited for the disk, and showed the reader the jump. The other 102 found their bytes already fetched, and nothing was fetched that wasn't read.

## How it works
- The file is cut into *blocks* of one size. The reader has a fixed set of *buffers*, and each holds one block.
- A *request* asks the disk for one or more blocks. It's *real* if a read needs them now, and a *guess* if they're only expected to be needed.
- A *stream* is a series of reads that keeps to a pattern. A *scan* goes forward or backward without leaving a block out, and a *stride* goes by a regular *jump*.
- A *move* is a read that goes to other blocks than the recent reads were in. A move that carries on a stream is that stream's *step*.
- A *record* is what a stream reads at one step. You may read it in two pieces, a *header* and then the *rest*. A stream *advances* when it takes a step or a rest, and in between it's *still*.
- A stream's *window* is how many blocks may be guessed ahead of it. The window widens when guesses are used. It shrinks when they're skipped, or when the stream is still for longer than its *patience*, which is 256 moves by default. Age is counted in moves and not in time, so a pause never ages a stream.
- A read that has to wait for the disk is a *wait*, even if it waits for a guess. A read that doesn't, and is the first to use a guessed block, is a *wait avoided*.
- A guessed block is *used* in full once any of it is read. It was fetched *in vain* if its buffer is reused or the reader is closed before that, and until then it's *pending*.

| Call | What it does |
|-|-|
| `SimulatedDisk.new(contents, settings)` | Makes a disk that holds one file. |
| `Reader.new(disk, settings)` | Takes the disk, and allocates the buffers. |
| `read(at, edit into)` | Fills `into` and returns the number of bytes, which is short only at the end of the file. |
| `will_read(at, size)` | *Announces* a range that you're about to read, and starts fetching it. It returns how many of its bytes are in a buffer or on their way, and never waits. |
| `pass_time(time)` | Stands for your own work, during which the disk fetches guesses. |
| `counts` | Gives the waits, waits avoided, time waited and requests so far, and the bytes that were fetched, guessed, used and in vain. |
| `streams()` | Gives each stream's pattern, position and window, and how many blocks are guessed for it. |
| `close()` | Returns the final counts, in which guesses that were never read are all in vain. |

Both kinds of settings are optional. The reader's are a `Settings`:

| Setting | Default | What it means |
|-|-|-|
| `block_size` | 4096 | This is the size of a block in bytes. It has to be a power of two. |
| `buffers` | 512 | Guesses may hold up to half of them, and the others are reserved for real requests. Allow four for each stream. |
| `max_streams` | 8 | Any more streams are read without guesses. If over four times as many take turns, none is spotted. |
| `max_window` | 32 | This is the widest window, in blocks. With 0 the streams get no guesses, but `will_read` still works. |
| `max_request` | 1 | Up to this many neighboring blocks are *joined* in one request. A stream may *hold back* its guesses to make a larger one. It may be larger than the window or the buffers. |

The disk's are a `DiskSettings`. Each request takes the `latency` (1 ms), a random part of the `jitter` (none) that's drawn from a `seed`, and the time for its bytes at `bytes_per_second` (200 million). The disk's `depth` (8) is how many requests it works on at once. With `keeps_log: true`, `reader.disk.log` lists every request.

The ranges of settings, offsets and sizes are checked at run time, in your code. A negative offset panics there, and so does a size over 2^56, such as `Int.max_value()`.

## What's proved
These hold for any file, settings and series of calls. None of them says that a pattern is spotted, or that your reads stop waiting.
- **You get the file's bytes.** A read gives exactly those, as many as you asked for or as the file has left, and leaves the rest of `into` alone.
- **Nothing panics or hangs.** `Reader.new`, `read`, `will_read`, `pass_time`, `streams` and `close` never panic, unless memory runs out, and every loop ends. So a read always gets a buffer, and never waits on an idle disk. The buffers' memory is at most `buffers` × `block_size`, and its size never changes.
- **Real requests go first.** Once a read has sent a guess, it sends no real request, and `pass_time` and `will_read` send only guesses. A guess never takes a buffer that's reserved for real requests. But a read can still wait behind a guess that was sent before it began, since a guess is never called back.
- **A request has only what's missing.** None covers more than `max_request` blocks, or a block that's in a buffer or on its way. It covers whole blocks, except at the end of the file. A real request has only blocks that the read lacks, and a guess has none of those.
- **Unused guesses shrink the window.** Each time that a stream is still for longer than its patience, the most that its window can be is halved. A step that skips a guess at least halves the window, unless the guess was for the unread end of a record. For a stride whose jump is regular in bytes, a step that keeps to the jump never narrows the window, whatever its length. A step that leaves out the next record halves it, if the block where that record starts was guessed and isn't read.
- **Used guesses widen it.** When a stream advances and skips no guess, its window gains at least a block for each guess that the read uses, up to `max_window`. A stream never has more guesses than its window, or a window above `max_window`.
- **A stream doesn't sit on buffers that another needs.** A stream is *starved* if it has no guess, though it has taken three steps and has room for one in its window and in the file. Between calls, while the disk has room, no stream that has been still for longer than a starved one has more than one guess.
- **No stream holds back while over half of its window is empty.**
- **`will_read` never waits, and its answer is exact.** When it returns, every byte that its answer covers is in a buffer or on its way, and the range's next byte isn't. It sends only for blocks of its range. It leaves the clock and the streams as they were, and changes no count but the requests and the bytes fetched, guessed and in vain.
- **The counts add up.** The bytes guessed are exactly those used, those in vain and those still unread in a buffer, and `close` counts the last as in vain. A read during which the disk's clock went on is counted as a wait, with its time. A read is a wait avoided just when it isn't a wait and it adds to `bytes_used`. Counts stop at 2^56.
- **The disk keeps its order.** Its clock never goes back, and of the requests that end first, the one that was sent first arrives first.

Most of these claims are on `Reader`, in readahead.stet. The others are on `Fetcher.fetch`, `Stream.take_step`, `Guesses` and `SimulatedDisk`.

`stet add` reports no panics or guards in the package. It does list 10 loops that may not end, since it doesn't use the claims that show that they do. To rely on those proofs, write `claim terminates` or `claim never panics` on your own function. A `must terminate` or `must not panic` line in your program is still refused.

## What's only tested
The proofs would hold for a reader that never guessed. Tests check the rest, many of them on workloads that are drawn at random.
- **Patterns are spotted, and their reads stop waiting.** That includes which reads are moves, which stream takes each, and which blocks are guessed. Tests have each pattern alone, mixes of up to eight streams in separate parts of the file, scans that follow other reading of the same blocks, and streams that change their jump.
- **Records may have headers, and differ in length.** Strides that stop waiting also do with their headers read first. Lengths that repeat stop waiting if they fill half of the longest, and in any case about half of what's guessed is used, or more. Which guesses are a record's unread end is only tested, and so is any widening of a window beyond what's proved.
- **A table stops waiting within 100 rows.** A *table* is read row by row, with one read for each of its columns. Tests draw those that fit the rule under "Tables", and check that one alone fetches little in vain.
- **Guesses are joined.** Tests draw scans, paces and disks, and check the average request, and that a stream that doesn't hold back gets its guesses. The tests of jumps, tables and sharing run with joined requests and without.
- **A starved stream gets its buffer,** from the stream with the most guesses.
- **`will_read` sends what it can.** It goes lowest first, joins neighbors, and stops only where it has to. It pushes out neither the blocks that it answers for nor one that a stream is partway through. The streams learn the same with it as without, and jumps, tables and scans of overlapping reads still stop waiting.
- **The counts match the disk.** Tests work out the requests, the waits and the bytes fetched, guessed and used from the disk's log, with few buffers and a disk that answers out of order. How long a request takes is only tested too.
- **The finer rules in NOTES.md hold.** Every request, count and stream is compared with those of a plain, slow version of the reader, tests/plain.tests. That also shows that the real one's shortcuts change no count.

## Limits
None of these gives a wrong byte, but each can cost you waits or time.
- **Allow four buffers for each stream.** Eight scans wait 1,733 times with 16 buffers, and 19 times with 32.
- **Keep `max_streams` near the number of real streams.** With 4,096, a load of short strides takes from one to over two minutes, depending on the machine, and with 8 it takes under a second. The announced lookups in the demo, below, wait 983 times with 256, and 3 times with 8. Repeated passes of a stride wait more too.
- **`will_read` takes time for each block that it looks at.** Announcing the rest of the file before every read takes over a minute with 65,536 buffers.
- **An announced range of over half of `buffers` can be pushed out before it's read.**
- **Don't loop until `will_read` succeeds.** Pauses alone never free the buffers of streams that have stopped. Only reads do.
- **If you announce every read, set `max_window` to 0.** Announced runs of five blocks then wait once, against 697 times with the default.
- **A loop that only just fits in the buffers is slower with guesses.** One over 500 blocks waits 13,946 times, against 500 with `max_window` 0.
- **A stream that ends leaves up to a window of guesses unused.** So runs of 5 to 32 blocks fetch about twice what they read. On a disk of depth 1, with no pauses, there's nothing to gain unless requests are joined, and runs of 5 blocks take 40% longer.

## Saying what you're about to read
If you know where your next reads are, as when an index tells you, they needn't follow a pattern. With their offsets in `starts`, call `will_read` a few reads early:

```stet
for n, at in starts {
  if starts.get(n + 6) is some(later) { _ = reader.will_read(later, record.size) }
  _ = reader.read(at, edit record)
  reader.pass_time(200us)
}
```

- It sends for the range's missing blocks, lowest first, and joins neighbors as far as `max_request` allows. The range may have any size, and what's past the end of the file is ignored.
- It stops at the first block that it can't send for now, and queues nothing. That's when the disk has no room, the guesses have no free buffer, or the buffers can't hold any more of the range at once.
- It returns how many bytes, from `at` on without a break, are now in a buffer or on their way. Ask for the remainder once you have read some more. An empty range gives 0.
- Its requests are guesses, in the log and in the counts. The first read to use one of its blocks without waiting is a wait avoided.
- It isn't a read. It starts or advances no stream and changes no window, and your reads teach the streams as they do without it.

It has limits:
- **Its blocks aren't kept for you.** Once they arrive, their buffers are reused in turn like any others. So keep a range under half of `buffers`, and read it before half of them have gone to other blocks. It may also push out blocks that you still need.
- **It shares the guesses' half of the buffers with the streams,** and takes none from them. Eight full windows fill that half by default, even for a while after their streams have stopped. If you mix the two, allow more `buffers`.
- **It pushes out no block that a stream is partway through,** which for reads that overlap is all of the latest. So those leave it fewer buffers. Only one block is kept for a stream whose reads are too large for the buffers that nothing holds.
- **A real request can wait behind its guesses,** and so can a stream's, since they aren't called back.

## Choosing `max_request`
A request pays the disk's latency once, and counts once toward its depth, however many blocks it covers. The blocks that a read lacks are joined where they're neighbors, and so are a stream's next guesses.

Raise the setting if you scan or make reads of several blocks, and the disk's latency or depth is what keeps you waiting. Half of `max_window` is a good start, which is 16 by default. A scan in small pieces gains nothing from more, unless you widen its window too. Reads of single blocks that aren't neighbors gain nothing at all.

A stream never holds guesses back while over half of its window is empty, or if its next read needs them. So at any pace, the requests of a long scan that runs alone average at least nine tenths of `max_request` or of half of `max_window`, whichever is less. That holds if both of these do:
- Each read has at most half of `max_window` blocks, and at most `max_request` × the disk's `depth`.
- `buffers` is twice `max_window` and a read's blocks together, since a read that waits takes its own out of the guesses' half.

The streams share the guesses' buffers evenly. One whose share is half of its window or less can't hold back, and may go a block at a time.

Joining has costs:
- **A real request can wait longer behind a large guess,** which isn't called back. A read that needs one block of a request also waits for all of it.
- **On a deep disk, a few large requests can take longer than many small ones,** since each brings its bytes at `bytes_per_second`. At depth 64, a scan of 16 MiB with no pauses waits 130 ms with `max_request` 1, and 175 ms with 16.
- **A stream that's holding back may be only half a window ahead.** If it only just kept up before, widen `max_window`.

## What's spotted, and what isn't
A jump may be regular in bytes, or in whole blocks, as when you read one record from every tenth page at any offset. A stream that changes its jump is followed at the new one.
- A jump that's regular in neither bytes nor blocks isn't spotted.
- If a jump is regular only in blocks, a read that runs over into a block that wasn't guessed may wait, unless it's in a table.
- A stream that's spotted can still keep waiting, if its window or its share of the buffers is smaller than one of its reads, or if its steps come further apart than its patience.
- Where the reads of different streams cross and can't be told apart, a read may be taken for the wrong stream's, and the guess that follows may be wrong. Long reads that overlap and differ in size look like such streams, and may be followed as several.

### Records
You may read a record's header first, and then either the whole record or only the bytes after the header. The two count as one step, so a stride that stops waiting if you read each record at once also does that way, forward or backward. It takes a few more records to learn. Allow four buffers for each of a record's blocks in each stream, since the record has to stay in its buffers between the two, and a `max_window` of at least a record's blocks.

If a jump is regular in bytes, the records may differ in length. Each is guessed to be as long as the longest of the 16 before the stream's latest.
- **A rare length is passed over.** The next longest is taken if those 16 would have left more than half of its blocks unread. So rare long records wait, and the short ones aren't fetched at their length. With a steady mix of lengths, about half of what's guessed is used, or more.
- **A record that's longer than its guess may wait.** With lengths that are spread evenly, that's about 1 in 100 if they go up to 16,000 bytes, and 1 in 10 if they go up to 60,000. If the records get longer for good, it takes up to 8 of them to change the guess, and the guesses that have been made by then stay short.
- **The unread end of a shorter one is fetched in vain,** which can double the disk's work. It doesn't narrow the window, as skipping a record does.
- **Going forward, a header can be missed** if it lies in the block where the record before it ended. Where lengths differ too, that can keep a stride waiting, as it did in about 1 of 6,000 drawn ones.

### Tables
Say that a table has two to eight columns, which all have the same jump in bytes, forward or backward. You read it row by row and left to right, with one read of at most a block for each column. With the default disk, the default settings apart from `max_request`, and a pause of 2 ms after each read, no read waits after the first 100 rows if either of these is true:
- Each column starts three or more blocks after the one before. That includes the gap from a row's last column to the first of the row after it in the file.
- Each column starts exactly one block after the one before, and the jump is at least three blocks for each column. It's the same if each column is a whole block of the file, and you read it in several pieces.

That holds even where the reads also start in evenly spaced blocks, and run over into the next. The gaps between the columns aren't fetched, apart from a few wrong guesses while the table is being learned. `streams()` may give a stream for each column, or one for several.

Wider or tighter tables may keep waiting. So may a table that has other reads among its rows, or a column whose width changes from row to row.

## The demo and the benchmark
`stet build demo/main.stet -o tmp/demo && tmp/demo` makes 2,000 reads of 512 bytes in each of several ways, without guesses and with them:

```text
                    waits without      waits with  avoided  KiB in vain
forward              250 (255 ms)        3 (2 ms)      247          128
backward             250 (255 ms)        3 (2 ms)      247          128
strided            2000 (2042 ms)    285 (191 ms)     1715           60
all three in turn    834 (851 ms)     107 (27 ms)      727          104
short runs           367 (374 ms)    357 (364 ms)       10           68
scattered          1799 (1836 ms)  1800 (1837 ms)        0           32
```

It then scans 16 MiB with no pauses, on a disk of depth 1:

```text
max_request  requests           waits
          1      4096  4096 (4182 ms)
          4      1027  1027 (1110 ms)
         16       263    263 (346 ms)
```

Last, it looks up 2,000 records of 64 bytes that follow no pattern, with a pause of 200 µs after each. With `will_read`, each is announced six reads early:

```text
will_read           waits  avoided
without    1999 (2040 ms)        1
with             3 (3 ms)     1997
```

bench/main.stet is built the same way, and times the package's own work on a file of 1 GiB. On one machine, a buffered read of 16 bytes takes 7 to 9 ns, and a read that needs a new block of 4 KiB takes 0.3 to 0.8 µs, with the simulated disk's copying.

bench/load.stet reads such a file in five ways, with a pause of 1 to 200 µs after each read. These times are for one pass on that machine, with the caller's own work, and can vary by a third:

| Way | Reads | Copied to buffers | Time |
|-|-|-|-|
| Forward scan | 5.2 million | 1 GiB | 170 ms |
| Backward scan | 5.2 million | 1 GiB | 180 ms |
| Eight streams, with lookups | 2 million | 3.6 GiB | 590 ms |
| Merge of 64 runs | 4.8 million | 1 GiB | 240 ms |
| Jumps and short runs | 17 million | 17.5 GiB | 1,700 ms |

Besides the file, a reader needs its buffers (2 MiB by default, and less for a smaller file) and about 70 KiB.

## Working on the package
NOTES.md has the rules that a change has to keep. Check one with `stet prove --thorough`, and then `stet test --thorough --scripts`. The scripts run the example above, and compare the counts of bench/load.stet with bench/load.expected.

| To see | Read |
|-|-|
| The calls, and their claims | readahead.stet |
| How a read is served, and when requests are sent | fetcher.stet, buffers.stet and reserve.stet |
| Which stream a read belongs to | tracker.stet |
| When a read bypasses the tracker | quiet.stet |
| How streams age, and share the buffers | aging.stet, doubt.stet and sharing.stet |
| How a new stream, a table or a shorter jump is found | history.stet, rows.stet and shorter_steps.stet |
| One stream | stream.stet, and its course.stet, records.stet and guesses.stet |
