// Times calls, and prints the time for each.
import cores

pub const threads = 4

pub fn report<E>(title: Str, operations: Int, run: fn() fails E) fails E {
  start = Clock.monotonic()
  run()
  nanoseconds = (Clock.monotonic() - start).micros() * 1000 / operations
  Console.print("  {title.pad_end(44)} {nanoseconds.with_commas().pad_start(7)} ns")
}

pub fn time_alone<E>(title: Str, call: fn(Int) fails E) fails E {
  count = 5_000_000
  report(title, count, () => {
    for n in 0..count { call(n) }
  })
}

pub fn time_threads<E: Copy>(title: Str, count: Int, call: concurrent fn(Int) fails E) fails E {
  report(title, count, () => cores.each(threads, thread => {
    for n in 0..count / threads { call(thread * count / threads + n) }
  }))
}

pub fn stay_busy(time: Duration) {
  end = Clock.monotonic() + time
  while Clock.monotonic() < end {}
}
