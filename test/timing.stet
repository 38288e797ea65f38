// How the scripts here time a call. This file has no main, so it isn't run as a script itself.

pub data Timed<T> { answer: T, taken: Duration }

// Makes a call and prints how long it took. It panics if that's over the limit.
pub fn timed<T, E>(name: Str, work: fn() -> T fails E, limit: Duration? = none) -> Timed<T>
    fails E {
  started = Clock.monotonic()
  answer = work()
  taken = Clock.monotonic() - started
  Console.print("{name.pad_end(40)} {taken.ms()} ms")
  if limit is some(allowed) and taken > allowed {
    panic("{name} took {taken.ms()} ms, and was allowed {allowed.ms()}")
  }

  Timed { answer, taken }
}
