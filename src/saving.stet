// A store that's nearly full may still save a charge when it has no room for the piece. So a piece
// that's refused waits for room, and meanwhile no phone is asked for another.
import error
import tasks

const retry_interval = 1s

pub shared port Saving = Stall { note_refusal, is_stalled }
default Saving = Stall {}

pub type Stall { until: MonotonicTime? = none }

fn Stall.note_refusal(edit self, now: MonotonicTime) { @until = now + retry_interval * 5 }
fn Stall.is_stalled(self, now: MonotonicTime) -> Bool { @until is some(until) and now < until }

// Calls `save` until the store has room for it, or the server stops.
pub fn when_there_is_room<T>(save: fn() -> T fails error.Error) -> T {
  // What's paid for is only given up if it may have been saved after all, or the server is
  // stopping.
  claim if fails e { not e.had_no_effect() or pause returned :stopping }

  loop {
    return save() catch e {
      if e.status != 507 or not e.had_no_effect() { fail e }
      Saving.note_refusal(Clock.monotonic())
      if pause() is :stopping { fail e }
      continue
    }
  }
}

type Pause = over | stopping

fn pause() -> Pause {
  if tasks.sleep(retry_interval) is :woke { :over } else { :stopping }
}
