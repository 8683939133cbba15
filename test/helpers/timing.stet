// For the programs that try the package at large sizes.

// Each stage should take seconds at most. This leaves room for a slow or busy machine.
const time_limit = 20s

// Does the work and prints how long it took. It panics if that was too long.
pub fn timed<T, E>(stage: Str, work: fn() -> T fails E) -> T fails E {
  start = Clock.monotonic()
  answer = work()
  taken = Clock.monotonic() - start
  Console.print("{stage}: {taken.ms()} ms")
  if taken > time_limit { panic("that took too long") }
  answer
}
