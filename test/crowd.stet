// Sends a crowd of threads through one gate, and fails if two that conflict are ever inside
// together. As a script it uses real threads, and crowd.tests runs it on simulated ones.
import cores
import gate { Gate, Gates }
import random
import tasks

type Op = add | get | reset

Op is gate.Kind {
  fn index(self) -> Int { Int(self) }

  fn has_key(self) -> Bool { self is not :reset }
}

const rules: List<(Op, Op, gate.Compatible)> = [
  (:add, :add, :always),
  (:get, :get, :always),
  (:add, :get, :on_different_keys),
]

data Visit { kind: Op, key: Int? }

fn clash(a: Visit, b: Visit) -> Bool {
  a.kind is :reset or b.kind is :reset or (a.kind != b.kind and a.key == b.key)
}

data Totals { entered: Int = 0, gave_up: Int = 0, clashes: Int = 0, most_inside: Int = 0 }

// What the callers themselves report, with no help from the gate.
type Sightings { inside: List<Visit> = [], totals: Totals = Totals {} }

locked port Witness = Sightings { enter, leave, give_up, report }

fn Sightings.enter(edit self, visit: Visit) {
  @totals.clashes += @inside.count(other => clash(other, visit))
  @inside.push(visit)
  @totals.entered += 1
  @totals.most_inside = max(@totals.most_inside, @inside.size)
}

fn Sightings.leave(edit self, visit: Visit) {
  _ = @inside.swap_remove(@inside.find(visit) else panic("it entered first"))
}

fn Sightings.give_up(edit self) { @totals.gave_up += 1 }

fn Sightings.report(self) -> Totals { @totals }

// One visit in `reset_rarity` is a reset. Half of the rest are on the first two keys.
data Crowd { threads: Int, tasks_each: Int, visits_each: Int, reset_rarity: Int = 5, keys: Int = 2 }

fn Crowd.make_visits(self, door: Gate<Op>, seed: Int) {
  var rng = random.new(seed)
  for _ in 0..@visits_each {
    kind = if rng.below(@reset_rarity) == 0 { :reset } else { Op.all[rng.below(2)] }
    key = rng.below(if rng.below(2) == 0 { 2 } else { @keys })
    visit = Visit { kind, key: if kind is :reset { none } else { key } }

    // Most callers wait forever, so that a lost wake can't go unnoticed.
    timeout = if rng.below(4) == 0 { 10us * rng.below(3) } else { forever }
    door.run(visit.kind, visit.key, timeout, () => {
      Witness.enter(visit)
      _ = tasks.sleep(0s)
      Witness.leave(visit)
    }) catch reason {
      if timeout == forever { fail reason }
      Witness.give_up()
    }
  }
}

fn Crowd.run(self, max_overtakes: Size, seed: Int) -> Totals {
  with Gates = gate.provider(), Witness = Sightings {} {
    door = Gate.new(gate.compile(Op.all, rules), max_overtakes)
    cores.each(@threads, thread => tasks.each_index(@tasks_each, task => {
      @make_visits(door, seed + thread * @tasks_each + task)
    }))

    door.run(:reset, timeout: 0s, () => {})  // This fails if anybody was left inside.
    Witness.report()
  }
}

fn main() -> u8 {
  // Frequent resets keep callers at the hub, and rare ones spread them over the shards.
  crowds = [
    Crowd { threads: 4, tasks_each: 4, visits_each: 2000 },
    Crowd { threads: 4, tasks_each: 1, visits_each: 20_000, reset_rarity: 20, keys: 100 },
    Crowd { threads: 4, tasks_each: 100, visits_each: 200, reset_rarity: 100, keys: 1000 },
  ]

  for crowd in crowds {
    for max_overtakes in [0, 1, 16] {
      totals = tasks.limit_waits(2m, () => crowd.run(max_overtakes, 1))
      Console.print("{crowd}, with {max_overtakes} overtakes: {totals}")
      if totals.clashes > 0 or totals.most_inside < 2 { return 1 }
    }
  }

  0
}
