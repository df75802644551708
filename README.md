# readahead
A Stet package that reads a file on a simulated slow disk. It picks out interleaved streams that move forward, backward or by a regular jump, and fills a fixed set of buffers ahead of each. A stream's window widens when its guesses are used, and shrinks when they aren't.

Add it with `stet add PATH_TO_THIS_FOLDER local/readahead`, and then:

```stet
import local/readahead { Reader, SimulatedDisk }

fn main() {
  file = List.filled_by(1 << 20, i => u8.wrap(i))
  var reader = Reader.new(SimulatedDisk.new(file))
  var record = [u8(0); 512]
  for at in 0..reader.size() by 10_000 {
    size = reader.read(at, edit record)
    if record[..size] != file[at..at + size] { panic("wrong bytes") }
    reader.pass_time(2ms)  // Guesses arrive while the program works.
  }

  counts = reader.close()
  Console.print("{counts.waits} waits, {counts.waits_avoided} avoided, {counts.bytes_in_vain} bytes in vain")
}
```

This prints `3 waits, 102 avoided, 0 bytes in vain`.

| Call | What it does |
|-|-|
| `SimulatedDisk.new(contents, settings)` | Makes a disk that holds one file. Its time is simulated, so nothing sleeps. |
| `Reader.new(disk, settings)` | Takes the disk, and allocates the buffers. |
| `read(at, edit into)` | Fills `into` and returns the number of bytes, which is short only at the end of the file. |
| `pass_time(time)` | Stands for the caller's own work, during which the disk fetches guesses. |
| `counts` | Waits, waits avoided, time waited, and the bytes that were fetched, guessed, used and in vain so far. |
| `streams()` | Each stream's pattern, position and window. |
| `close()` | Returns the final counts, in which guesses that were never read are all in vain. |

Both kinds of settings are optional.

| `Settings` | Default | |
|-|-|-|
| `block_size` | 4096 | The size of a buffer and of a request. It has to be a power of two. |
| `buffers` | 512 | Guesses may hold up to half. Allow at least two for each stream that you interleave. |
| `max_streams` | 8 | Any others are read without guesses. |
| `max_window` | 32 | In blocks, for each stream. 0 turns guessing off. |

`DiskSettings` has `latency` (1 ms), `jitter` (none) and its `seed`, `bytes_per_second` for each request (200 million), and `depth`, the number of requests at once (8). With `keeps_log: true`, `reader.disk.log` lists every request.

## The demo and the benchmark
`stet build demo/main.stet -o tmp/demo && tmp/demo` makes 2,000 reads of 512 bytes in each of several ways:

```text
                    waits without      waits with  avoided  KiB in vain
forward              250 (255 ms)        3 (2 ms)      247          128
backward             250 (255 ms)        3 (2 ms)      247          128
strided            2000 (2042 ms)    285 (191 ms)     1715           60
all three in turn    834 (851 ms)     107 (27 ms)      727          104
short runs           367 (374 ms)    357 (364 ms)       10           68
scattered          1799 (1836 ms)  1800 (1837 ms)        0           24
```

Guesses aren't free. A run that ends leaves up to a window of them unused, so runs of 5 to 32 blocks fetch about twice what they read. On a disk of depth 1, with a caller that never pauses, there's nothing to gain, and runs of 5 blocks take 40% longer.

bench/main.stet is built the same way, and times the package's own work on a file of 1 GiB. On one machine, a buffered read of 16 bytes took about 10 ns, and a read that needed a new block of 4 KiB took 0.6 to 0.9 µs, with the simulated disk's copying.

bench/load.stet is the load that the package was tuned on, with a pause of 1 to 200 µs after each read. These times are for one pass, with the caller's own work, and vary by a third on a shared machine:

| Way | Reads | Copied to buffers | Before tuning | Now |
|-|-|-|-|-|
| Forward scan | 5.2 million | 1 GiB | 370 ms | 260 ms |
| Backward scan | 5.2 million | 1 GiB | 400 ms | 280 ms |
| Eight streams, with lookups | 2 million | 3.6 GiB | 1,090 ms | 730 ms |
| Merge of 64 runs | 4.8 million | 1 GiB | 1,390 ms | 340 ms |
| Jumps and short runs | 17 million | 17.5 GiB | 4,060 ms | 2,790 ms |

That machine's memory takes about 0.11 s for each GiB that's copied, which is most of what's left in the third and last. Besides the file, a reader needs its buffers (2 MiB by default, and less for a smaller file) and about 60 KiB.

## What's proved, and what's tested
Proved:
- The one function that sends requests is only asked for a guess when the queue of real requests is empty, and more buffers are spare than are reserved for them. That a read puts all its missing blocks in that queue is only tested.
- When a stream steps over its nearest guess, or is found to be late, that step at least halves its window, and it keeps no more guesses than fit. A window never exceeds its limit. Which stream a read belongs to, and when a stream is late, are only tested.
- A read that returns reports as many bytes as were asked for, or as the file has left.

Tested:
- Every read gives exactly the file's bytes. Generated workloads, with few buffers and a disk that answers out of order, compare each read with the file. They also check the order of requests and the counts against the disk's log.
- The indexes and shortcuts change no answer. On generated workloads, every request, count and stream is compared with those of a plain version, tests/plain.tests.
- Each pattern is recognized, alone or interleaved, and windows widen and back off as NOTES.md says.

Indexes and arithmetic are checked at run time, and so are the ranges of settings and offsets. A negative offset, for example, panics.
