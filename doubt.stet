// A short stream is over before its own window can shrink, so the tracker learns from them as a
// group. False starts raise its doubt, and streams that pass their trial lower it.

const wary_level = 2
const max_level = 3

internal type Doubt { level: Size = 0 }

internal fn Doubt.new() -> Doubt { Doubt {} }

// Whether a new stream should get no guesses until it has passed its trial.
internal fn Doubt.is_wary(self) -> Bool { @level >= wary_level }

internal fn Doubt.note_false_start(edit self) {
  if @level < max_level { @level += 1 }
}

internal fn Doubt.note_passed_trial(edit self) {
  if @level > 0 { @level -= 1 }
}
