// How the streams share the buffers, when there are too few for every window.
import readahead { Settings }
import ./helpers { large_reader, run_of, waits_for }

test "a run that has ended doesn't keep the next from being fetched ahead" {
  (settings, most) =
    each((Settings { max_window: 256 }, 8), (Settings { buffers: 64 }, 8), (Settings {}, 2))

  var reader = large_reader(settings)
  for run in 0..10 {
    expect 2 <= waits_for(edit reader, run_of(run * (4 << 20), 4096, 300), 4096) <= most
  }
}
