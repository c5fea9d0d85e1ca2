// Runs one of a script's checks, and says how long it took.

pub fn timed<E>(name: Str, holds: fn() -> Bool fails E) fails E {
  start = Clock.monotonic()
  if not holds() { panic("not so: {name}") }
  Console.print("{name} ({Clock.monotonic() - start})")
}
