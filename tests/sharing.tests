// How the streams share the buffers, when there are too few for every window.
import random
import readahead { DiskSettings, Settings }
import ./helpers {
  block, large_reader, read_slowly, reader_of, request_limit, run_of, steady, waits_for,
}

test "a run that has ended doesn't keep the next from being fetched ahead" {
  (settings, most) =
    each((Settings { max_window: 256 }, 8), (Settings { buffers: 64 }, 8), (Settings {}, 2))

  var reader = large_reader(settings)
  for run in 0..10 {
    expect 2 <= waits_for(edit reader, run_of(run * (4 << 20), 4096, 300), 4096) <= most
  }
}

// Runs start and stop in parts of their own, a few at a time. The one that has just been read has
// been still for less long than any other.
test "a stream that's advancing never goes without while another has guesses to spare" (seed: u32) {
  var rng = random.new(seed), runs = List<List<Int>>()
  settings = Settings {
    block_size: block,
    buffers: rng.between(4, 80),
    max_streams: rng.between(4, 12),
    max_window: rng.between(2, 60),
    max_request: request_limit(seed),
  }

  var reader = reader_of(20_000, settings, DiskSettings { ..steady, depth: rng.between(1, 8) })
  for part in 0..6 {
    jump = (rng.choice([block, -block, 3 * block + 5, -4 * block]) else block)
    runs.push(run_of((part * (part + 30) + 5) * 100 * block, jump, rng.between(15, 60)))
  }

  var done = List.filled(runs.size, 0)
  at_once = rng.between(1, 3)
  loop {
    unfinished = run_of(0, 1, runs.size).filter(i => done[i] < runs[i].size)
    run = rng.choice(unfinished.first_items(at_once)) else break
    at = runs[run][done[run]]
    read_slowly(edit reader, [at], 1)
    done[run] += 1

    streams = reader.streams()
    expect streams.sum(stream => stream.lead) <= settings.buffers / 2
    if done[run] >= 10 and streams.any(s => s.position == at and s.window > 0 and s.lead == 0) {
      expect streams.all(stream => stream.lead < 2)
    }
  }
}

test "the stream with the most gives up its furthest guess, once the new one has passed its trial" {
  var reader = reader_of(2000, Settings { block_size: block, buffers: 64, max_streams: 16 })
  var leads = List<List<Int>>()
  read_slowly(edit reader, run_of(0, block, 10) + run_of(300 * block, block, 30))
  for at in run_of(1000 * block, block, 6) {
    read_slowly(edit reader, [at])
    leads.push(reader.streams().map(stream => Int(stream.lead)))
  }

  expect leads == [[10, 22], [10, 22, 0], [10, 22, 0], [10, 22, 0], [10, 21, 1], [10, 21, 1]]

  // The guess that was given up is still in its buffer.
  expect reader.counts.bytes_in_vain == 0
  expect waits_for(edit reader, [351 * block], block) == 0
}
