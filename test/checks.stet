// What the scripts beside this file share. It has no `main`, so it isn't run by itself.

import gridalign { Grid, Patch }

// Times some work, and then judges its result. It prints the verdict and returns it.
pub fn check<T: Owned>(
  name: Str,
  work: fn() -> T,
  is_right: fn(T) -> Bool,
  time_limit: Duration? = none,
) -> Bool {
  start = Clock.monotonic()
  made = work()
  took = Clock.monotonic() - start
  is_late = time_limit is some(limit) and took >= limit
  verdict = if not is_right(made) { "WRONG" } else if is_late { "TOO SLOW" } else { "ok" }
  Console.print("{verdict}: {name}, in {took}")
  verdict == "ok"
}

// Whether the patch turns the old grid into the new one, and its reverse turns that back.
pub fn is_exact<T: Key + Copy + Owned>(patch: Patch<T>, before: Grid<T>, after: Grid<T>) -> Bool {
  (patch.apply(before) == after and patch.reversed().apply(after) == before) catch _ { false }
}

pub fn count_failures(verdicts: [Bool]) -> u8 { u8(verdicts.count(has_passed => not has_passed)) }
