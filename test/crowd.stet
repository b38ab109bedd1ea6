// Sends a crowd of threads through one gate, and fails if two that conflict are ever inside
// together, or a waiter is overtaken too often. As a script it uses real threads, and crowd.tests
// runs it on simulated ones.
import cores
import random
import tasks
import ../gate { Forwarding, Gate, Gates, Part }
import ../groups { Operation }
import ./tally { Op, Rules }

// Here resets overlap each other, and recall only one of the shards' two kinds.
const snapshots: Rules = [
  (:add, :add, :on_different_keys),
  (:add, :get, :on_different_keys),
  (:get, :get, :always),
  (:get, :reset, :always),
  (:reset, :reset, :always),
]

// Here no two additions overlap, so the hub compares all of the keys.
const one_writer: Rules = [(:get, :get, :always), (:add, :get, :on_different_keys)]

// With one part it's a single call, and otherwise a bundle.
data Visit { parts: List<Part<Op>>, is_urgent: Bool }

fn clash(rules: Rules, one: Visit, other: Visit) -> Bool {
  one.parts.any(a => other.parts.any(b => parts_clash(rules, a, b)))
}

fn parts_clash(rules: Rules, a: Part<Op>, b: Part<Op>) -> Bool {
  not rules.any(((first, second, compatible)) => {
    is_about_them = (first, second) == (a.0, b.0) or (first, second) == (b.0, a.0)
    is_about_them and (compatible is :always or (compatible is :on_different_keys and a.1 != b.1))
  })
}

data Totals {
  entered: Int = 0,
  gave_up: Int = 0,
  clashes: Int = 0,
  most_inside: Int = 0,
  most_overtakes: Int = 0,
}

// Callers from number `in_line_before` on set out once it was in line, so they surely came later.
data Waiter { visit: Visit, in_line_before: Int, overtakes: Int = 0 }

// What the callers themselves report. Waiters are kept by their callers' numbers.
type Sightings {
  rules: Rules,
  callers: Int = 0,
  inside: List<Visit> = [],
  waiters: Map<Int, Waiter> = Map(),
  totals: Totals = Totals {},
}

locked port Witness = Sightings { set_out, wait, enter, leave, give_up, report }

// Returns the caller's number.
fn Sightings.set_out(edit self) -> Int { replace(edit @callers, @callers + 1) }

fn Sightings.wait(edit self, caller: Int, visit: Visit) {
  @waiters[caller] = Waiter { visit, in_line_before: @callers }
}

fn Sightings.enter(edit self, caller: Int, visit: Visit) {
  _ = @waiters.swap_remove(caller)
  for _, edit waiter in @waiters {
    if caller < waiter.in_line_before or not clash(@rules, waiter.visit, visit) { continue }
    waiter.overtakes += 1
    @totals.most_overtakes = max(@totals.most_overtakes, waiter.overtakes)
  }

  @totals.clashes += @inside.count(other => clash(@rules, other, visit))
  @inside.push(visit)
  @totals.entered += 1
  @totals.most_inside = max(@totals.most_inside, @inside.size)
}

fn Sightings.leave(edit self, visit: Visit) {
  _ = @inside.swap_remove(@inside.find(visit) else panic("it entered first"))
}

fn Sightings.give_up(edit self, caller: Int) {
  _ = @waiters.swap_remove(caller)
  @totals.gave_up += 1
}

fn Sightings.report(self) -> Totals { @totals }

fn Visit.work(self, caller: Int) {
  Witness.enter(caller, self)
  _ = tasks.sleep(0s)
  Witness.leave(self)
}

fn Visit.run(self, door: Gate<Op>, timeout: Duration, caller: Int) {
  match @parts {
    [(kind, key)] => door.run(kind, key, timeout, @is_urgent, () => @work(caller))
    else => door.run_bundle(@parts, timeout, @is_urgent, () => @work(caller))
  }
}

fn Visit.make(self, door: Gate<Op>, timeout: Duration) {
  caller = Witness.set_out()
  @run(door, timeout, caller) catch reason {
    if timeout == forever { fail reason }
    Witness.give_up(caller)
  }
}

// `run` doesn't say when its caller is in line, so this takes the same steps by hand.
fn Visit.make_watched(self, door: Gate<Op>, timeout: Duration) {
  caller = Witness.set_out()
  operations = @parts.map(((kind, key)) => Operation { kind: kind.index(), key: key else 0 })
  var forwardings = List<Forwarding>()
  (seat, wake) = match operations {
    [operation] => door.arrive_single(operation, @is_urgent)
    else => door.arrive_bundle(operations, edit forwardings, @is_urgent)
  }

  Witness.wait(caller, self)
  if wake is some(entered) and not gate.wait_for_turn(seat, entered, timeout) {
    if timeout == forever { fail tasks.CancelReason.timed_out }
    Witness.give_up(caller)
  } else {
    @work(caller)
  }

  seat.leave()
}

// One part in `reset_rarity` is a reset. Half of the rest are on the first two keys. If it
// `has_urgent` visits, they're one in three.
data Crowd {
  threads: Int,
  tasks_each: Int,
  visits_each: Int,
  reset_rarity: Int = 5,
  keys: Int = 2,
  rules: Rules = tally.rules,
  max_parts: Int = 1,
  has_urgent: Bool = false,
}

fn Crowd.draw_part(self, edit rng: random.Rng) -> Part<Op> {
  if rng.below(@reset_rarity) == 0 { return (:reset, none) }
  (Op.all[rng.below(2)], rng.below(if rng.below(2) == 0 { 2 } else { @keys }))
}

fn Crowd.make_visits(self, door: Gate<Op>, seed: Int) {
  var rng = random.new(seed)
  for _ in 0..@visits_each {
    parts = List.filled_by(rng.between(1, @max_parts), _ => @draw_part(edit rng))
    visit = Visit { parts, is_urgent: @has_urgent and rng.below(3) == 0 }

    // Most callers wait forever, so that a lost wake can't go unnoticed.
    timeout = if rng.below(4) == 0 { 10us * rng.below(3) } else { forever }
    if rng.below(2) == 0 { visit.make(door, timeout) } else { visit.make_watched(door, timeout) }
  }
}

fn Crowd.run(self, max_overtakes: Size, seed: Int) -> Totals {
  with Gates = gate.provider(), Witness = Sightings { rules: @rules } {
    door = Gate.new(gate.compile(Op.all, @rules), max_overtakes)
    cores.each(@threads, thread => tasks.each_index(@tasks_each, task => {
      @make_visits(door, seed + thread * @tasks_each + task)
    }))

    door.run(:reset, timeout: 0s, () => {})  // This fails if anybody was left inside.
    Witness.report()
  }
}

fn main() -> u8 {
  // Frequent resets keep callers at the hub, and rare ones spread them over the shards.
  crowds = [
    Crowd { threads: 4, tasks_each: 4, visits_each: 2000 },
    Crowd { threads: 4, tasks_each: 1, visits_each: 20_000, reset_rarity: 20, keys: 100 },
    Crowd { threads: 4, tasks_each: 100, visits_each: 200, reset_rarity: 100, keys: 1000 },
    Crowd { threads: 4, tasks_each: 4, visits_each: 2000, reset_rarity: 20, rules: snapshots },
    Crowd { threads: 4, tasks_each: 4, visits_each: 2000, rules: one_writer },
    Crowd {
      threads: 4,
      tasks_each: 1,
      visits_each: 20_000,
      reset_rarity: 100,
      keys: 100,
      max_parts: 3,
    },
    Crowd {
      threads: 4,
      tasks_each: 20,
      visits_each: 400,
      reset_rarity: 20,
      keys: 100,
      rules: snapshots,
      max_parts: 3,
    },
    Crowd { threads: 4, tasks_each: 4, visits_each: 2000, rules: one_writer, max_parts: 2 },
    Crowd { threads: 4, tasks_each: 4, visits_each: 2000, reset_rarity: 100, has_urgent: true },
    Crowd { threads: 4, tasks_each: 20, visits_each: 400, max_parts: 2, has_urgent: true },
  ]

  for crowd in crowds {
    for max_overtakes in [0, 1, 16] {
      totals = tasks.limit_waits(2m, () => crowd.run(max_overtakes, 1))
      Console.print("{crowd}, with {max_overtakes} overtakes: {totals}")
      if totals.clashes > 0 or totals.most_inside < 2 { return 1 }
      if totals.most_overtakes > max_overtakes { return 1 }
    }
  }

  0
}
