// How the programs in this folder check time. Each runs its calls through `limited`, with a limit
// that's either fixed, or a multiple of the `time_of` another call.
import tasks

data OverLimit { name: Text, limit: Duration, reason: tasks.StopReason }

// Stops the call, and fails, once it has used this much of a processor's time. Unlike the time on
// the clock, that doesn't grow when the machine is busy. It does the same at 8 MB of memory, which
// is some 200 times the longest number here. The time that it prints is by the clock.
pub fn limited<T: Copy + Owned, E: Copy>(
  name: Str,
  limit: Duration,
  call: concurrent fn() -> T fails E,
) -> T {
  start = Clock.monotonic()
  answer = tasks.isolated(
    limits: tasks.Limits { cpu: :total(limit), memory: 8 << 20 },
    call,
  ) catch tasks.StopReport(report) {
    fail OverLimit { name, limit, reason: report.reason }
  }

  Console.print("  {name}: {Clock.monotonic() - start}")
  answer
}

// Returns how long the call takes, by the clock.
pub fn time_of<T, E>(call: fn() -> T fails E) -> Duration {
  start = Clock.monotonic()
  _ = call()
  Clock.monotonic() - start
}
