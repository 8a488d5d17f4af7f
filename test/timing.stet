// The harness for the scripts here that time the package. It has no main, so it isn't one of them.

import tasks

// Runs a script's cases, and remembers which were stopped.
pub type Timer { stopped: List<Text> }

pub fn Timer.new() -> Timer { Timer { stopped: [] } }

// A case is stopped if it panics, or takes more of the processor's time than `limit`. The cases
// after it still run.
pub fn Timer.run<E: Copy + Owned>(edit self, title: Str, limit: Duration, work: fn() fails E) {
  limits = tasks.Limits { cpu: :total(limit) }
  timed(title, () => tasks.isolated(limits: limits, () => work())) catch tasks.StopReport(report) {
    @stopped.push("{title}: {report}")
  }
}

// Prints the cases that were stopped, and returns the script's exit code.
pub fn Timer.finish(self) -> u8 {
  for line in @stopped { Console.print("wrong: {line}") }
  if @stopped.is_empty() { 0 } else { 1 }
}

// Prints how long the work took, and sets no limit.
pub fn timed<E>(title: Str, work: fn() fails E) {
  start = Clock.monotonic()
  work()
  Console.print("{title}: {Clock.monotonic() - start}")
}
