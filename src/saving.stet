// A store that's nearly full or damaged may still save a charge when it can't save the piece. So
// the answer to a SEND waits until it can be saved, and meanwhile no phone is asked for another
// piece.
import error
import tasks

const retry_interval = 1s

pub shared port Saving = Stall { note_refusal, is_stalled }
default Saving = Stall {}

pub type Stall { until: MonotonicTime? = none }

fn Stall.note_refusal(edit self, now: MonotonicTime) { @until = now + retry_interval * 5 }
fn Stall.is_stalled(self, now: MonotonicTime) -> Bool { @until is some(until) and now < until }

// Calls `save` until the store takes it, or the server stops.
pub fn keep_trying<T, E>(save: fn() -> T fails E | error.Error) -> T {
  // What's paid for is only given up if it may have been saved after all, or the server is
  // stopping.
  claim if fails error.Error(e) { not e.had_no_effect() or pause returned :stopping }

  loop {
    return save() catch error.Error(e) {
      if not e.had_no_effect() { fail e }
      if not Saving.is_stalled(Clock.monotonic()) {
        Log.line("no more pieces are asked for until the store can save again: {e}")
      }

      Saving.note_refusal(Clock.monotonic())
      if pause() is :stopping { fail e }
      continue
    }
  }
}

type Pause = over | stopping

fn pause() -> Pause {
  if tasks.sleep(retry_interval) is :woke { :over } else { :stopping }
}
