// Sends callers through a bank's gate as a user would, from tasks whose timing is exact.
import gate { Gate, Part }
import sim
import tasks
import ./bank { Op, Rules }

pub fn open(max_overtakes: Size, rules: Rules = bank.all_rules) -> Gate<Op> {
  sim.set_max_delay(0ms)
  bank.open(max_overtakes, rules)
}

// Opens a gate at which an audit runs alone.
pub fn open_strict(max_overtakes: Size = 0) -> Gate<Op> { open(max_overtakes, bank.transfer_rules) }

pub fn pause(seconds: Int) { _ = tasks.sleep(1s * seconds) }

// Keeps the thread busy without waiting.
pub fn compute(time: Duration) { sim.block_core(time) }

pub type Call = single(Op, Int?) | bundle(List<Part<Op>>)

pub fn transfer(from: Int, to: Int) -> Call { :bundle(bank.transfer(from, to)) }

// It stays inside `until` that second, and for at least `min_stay` seconds.
pub data Visit {
  call: Call,
  until: Int = 100,
  min_stay: Int = 0,
  timeout: Duration = forever,
  is_urgent: Bool = false,
}

pub fn ordinary(kind: Op, key: Int?, until: Int = 100) -> Visit {
  Visit { call: :single(kind, key), until }
}

pub fn urgent(kind: Op, key: Int?, until: Int = 100) -> Visit {
  Visit { ..ordinary(kind, key, until), is_urgent: true }
}

pub fn for_ten_seconds(kind: Op, key: Int?) -> Visit {
  Visit { call: :single(kind, key), until: 0, min_stay: 10 }
}

pub const deposit = for_ten_seconds(:deposit, 1)
pub const audit = for_ten_seconds(:audit, none)

// Calls `work` in place of the visit's stay. Returns why the call failed, or none if its work ran.
pub fn Visit.attempt(self, door: Gate<Op>, work: fn()) -> tasks.CancelReason? {
  match @call {
    :single(kind, key) => door.run(kind, key, @timeout, @is_urgent, work)
    :bundle(parts) => door.run_bundle(parts, @timeout, @is_urgent, work)
  } catch reason {
    return reason
  }

  none
}

// The visits arrive a second apart. Returns the second when each one's work began, or none if it
// timed out.
pub fn entry_times(door: Gate<Op>, visits: [Visit]) -> List<Int?> {
  // In a test, one `map_index` runs only 8,192 tasks at once.
  (start, group_size) = (Clock.monotonic(), 1000)
  groups = tasks.map_index(visits.size.ceil_div(group_size), group => {
    first = group * group_size
    tasks.map_index(min(group_size, visits.size - first), at => {
      pause(first + at)
      visits[first + at].make(door, start)
    })
  })

  groups.flat_map(times => times)
}

fn Visit.make(self, door: Gate<Op>, start: MonotonicTime) -> Int? {
  match @call {
    :single(kind, key) => some(door.run(kind, key, @timeout, @is_urgent, () => @stay(start)))
    :bundle(parts) => some(door.run_bundle(parts, @timeout, @is_urgent, () => @stay(start)))
  } catch :timed_out {
    none
  }
}

fn Visit.stay(self, start: MonotonicTime) -> Int {
  now = (Clock.monotonic() - start).seconds()
  pause(max(@until - now, @min_stay))
  now
}

// Whether an audit enters at once, by itself and then in a bundle that needs accounts 1 and 2.
pub fn is_idle(door: Gate<Op>) -> Bool {
  {
    door.run(:audit, timeout: 0s, () => {})
    door.run_bundle([(:audit, none), (:withdraw, 1), (:withdraw, 2)], 0s, () => true)
  } catch _ {
    false
  }
}
