// Times one gate that guards a store of counters, under a random mix of operations. The arguments
// pick phases, from 1 to 4. With none, it runs them all.
import cores
import gate { Gate, Gates }
import random
import tasks

type Op = get | add | put | scan | reset

Op is gate.Kind {
  fn index(self) -> Int { Int(self) }

  fn has_key(self) -> Bool { self is :get | :add | :put }
}

const rules: List<(Op, Op, gate.Compatible)> = [
  (:get, :get, :always),
  (:get, :scan, :always),
  (:scan, :scan, :always),
  (:add, :add, :always),
  (:get, :add, :on_different_keys),
  (:get, :put, :on_different_keys),
  (:add, :put, :on_different_keys),
  (:put, :put, :on_different_keys),
]

const counter_count = 100_000
const hot_count = 16

// If a phase `yields`, each call lets other tasks run while it's inside. If it `has_timeouts`, one
// call in ten waits for at most a second.
table Phase | calls: Int | threads: Int | tasks_each: Int | yields: Bool | has_timeouts: Bool {
  alone     | 50_000_000 | 1            | 1               | false        | false
  racing    | 20_000_000 | 4            | 1               | false        | false
  yielding  | 4_000_000  | 4            | 16              | true         | false
  crowd     | 2_000_000  | 4            | 2500            | true         | true
}

fn pick_kind(edit rng: random.Rng) -> Op {
  match rng.below(10_000) {
    0..=5999 => :get
    6000..=8999 => :add
    9000..=9989 => :put
    9990..=9998 => :scan
    else => :reset
  }
}

fn pick_counter(edit rng: random.Rng) -> Int {
  rng.below(if rng.below(5) == 0 { hot_count } else { counter_count })
}

// The work only reads a counter, since a write would need a lock that costs as much as the gate.
fn make_calls(door: Gate<Op>, store: [Int], phase: Phase, seed: Int) {
  var rng = random.new(seed)
  for call in 0..phase.calls / (phase.threads * phase.tasks_each) {
    (kind, counter) = (pick_kind(edit rng), pick_counter(edit rng))
    key = if kind.has_key() { some(counter) } else { none }
    timeout = if phase.has_timeouts and call % 10 == 0 { 1s } else { forever }
    value = door.run(kind, key, timeout, () => {
      if phase.yields { _ = tasks.sleep(0s) }
      store[counter]
    })

    if value != counter { panic("the gate returns what the work does") }
  }
}

fn main() {
  store = List.filled_by(counter_count, counter => counter)
  picked = Env.args().filter_map(arg => arg.to_int())
  with Gates = gate.provider() {
    door = Gate.new(gate.compile(Op.all, rules), max_overtakes: 16)
    for at, phase in Phase.all {
      if not picked.is_empty() and not picked.has(at + 1) { continue }
      start = Clock.monotonic()
      cores.each(phase.threads, thread => tasks.each_index(phase.tasks_each, task => {
        make_calls(door, store, phase, seed: thread * phase.tasks_each + task)
      }))

      time = Clock.monotonic() - start
      Console.print("{phase.name}: {time.ms()} ms, {time.micros() * 1000 / phase.calls} ns a call")
    }
  }
}
