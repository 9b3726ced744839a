// What the scripts and the benchmarks share. They're built as programs, so they can't use `expect`.

pub fn confirm(is_right: Bool, what: Str) {
  if not is_right { panic("it isn't so that {what}") }
}

pub fn time_of<E>(job: fn() fails E) -> Duration fails E {
  start = Clock.monotonic()
  job()
  Clock.monotonic() - start
}
