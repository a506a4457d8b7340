// For the tests that expect the program to stop.
import runtime
import sim
import tasks

// Returns the message that `work` panics with.
pub fn panic_in(work: concurrent fn()) -> Text {
  sim.allow_panics(1)
  tasks.isolated(work) catch _ { return runtime.last_stop()?.message else "" }
  "no panic"
}
