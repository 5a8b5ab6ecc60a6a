// How the checks of time and memory measure, and how they report a failure.

import unix { Process }

// Returns the CPU time that this thread has used. Every time is read from this clock, since it
// leaves out the time that other programs take.
pub fn cpu_time() -> Duration { 1us * (Process.read_clock(:thread) / 1_000) }

pub fn time_of<E>(job: fn() fails E) -> Duration fails E {
  start = cpu_time()
  job()
  cpu_time() - start
}

// Returns the least time of a few runs, since other programs can only slow one down.
pub fn best_time<E>(job: fn() fails E, runs: Size = 3) -> Duration fails E {
  var best = 24h
  for _ in 0..runs { best = min(best, time_of(job)) }
  best
}

// Returns the most bytes that the process has had so far.
pub fn peak_memory() -> Int {
  :ok(_, _, peak) = Process.resource_usage() else panic("the peak can't be read")
  peak
}

// An optimized build leaves the values out of a panic's message, so the complaint is printed.
pub fn check(complaint: Str, is_right: Bool) {
  if not is_right {
    Console.print(complaint)
    panic("a check failed")
  }
}
