// Timing and checking, for every benchmark.
import unix { Process, Stderr }

pub data Timed<T: Owned> { answer: T, time: Duration }

// Runs a job, and reports its processor time, which other programs don't add to. The report goes to
// standard error, so that two builds' answers can be compared.
pub fn timed<T: Owned, E>(name: Str, job: fn() -> T fails E) -> Timed<T> fails E {
  start = usage().time
  answer = job()
  time = usage().time - start
  _ = Stderr.write("{name} took {time.ms()} ms\n")
  Timed { answer, time }
}

pub data Usage { time: Duration, peak_bytes: Int }

// Returns the processor time and the most memory that the program has used so far.
pub fn usage() -> Usage {
  :ok(user, system, peak_bytes) = Process.resource_usage() else panic("the system reports usage")
  Usage { time: Duration.from_ms((user + system) / 1000), peak_bytes }
}

pub fn check(holds: Bool, what: Str) {
  if holds { return }
  Console.print("expected {what}")
  panic("a check failed")
}
