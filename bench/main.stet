// Times the gate: by itself, with threads competing for it, and with a very long line.
import gate { Gate, Gates }
import semaphore
import tasks
import ./timing { report, stay_busy, threads, time_alone, time_threads }

// The operations on a key-value store.
type Op = get | put | snapshot

Op is gate.Kind {
  fn index(self) -> Int { Int(self) }

  fn has_key(self) -> Bool { self is not :snapshot }
}

const rules: List<(Op, Op, gate.Compatible)> = [
  (:get, :get, :always),
  (:get, :snapshot, :always),
  (:get, :put, :on_different_keys),
  (:put, :put, :on_different_keys),
]

// With one permit this is a plain lock, to compare with.
locked port Lock = semaphore.Semaphore

fn open(max_overtakes: Size) -> Gate<Op> { Gate.new(gate.compile(Op.all, rules), max_overtakes) }

// Each holder yields, so all of the callers have arrived before the first one leaves.
fn time_backlog(title: Str, key_of: pure fn(Int) -> Int) {
  count = 100_000
  door = open(4)
  report(title, count, () => tasks.each_index(count, n => {
    if n % 2 == 0 {
      door.run(:snapshot, () => { _ = tasks.sleep(0s) })
    } else {
      door.run(:put, key_of(n), () => { _ = tasks.sleep(0s) })
    }
  }))
}

fn put_or_snapshot(door: Gate<Op>, n: Int, gap: Int) {
  if n % (gap + 1) == 0 {
    door.run(:snapshot, () => {})
  } else {
    door.run(:put, n, () => {})
  }
}

fn main() {
  with Gates = gate.provider(), Lock = semaphore.Semaphore.new(1) {
    door = open(4)
    Console.print("{threads} threads, with no work")
    time_threads("a plain lock", 100_000, _ => semaphore.with_permit(Lock, () => {}))
    time_threads("puts on different keys", 2_000_000, n => door.run(:put, n, () => {}))
    time_threads("puts on one key", 200_000, _ => door.run(:put, 0, () => {}))
    for gap in [1, 9, 99] {
      time_threads("a snapshot for every {gap} puts", 400_000, n => put_or_snapshot(door, n, gap))
    }

    Console.print("{threads} threads, with 50 us of work, and a snapshot for every 9 puts")
    time_threads("a plain lock", 20_000, _ => semaphore.with_permit(Lock, () => stay_busy(50us)))
    for max_overtakes in [0, 4, 64] {
      mixed = open(max_overtakes)
      time_threads("at most {max_overtakes} overtakes", 20_000, n => {
        if n % 10 == 0 {
          mixed.run(:snapshot, () => stay_busy(50us))
        } else {
          mixed.run(:put, n, () => stay_busy(50us))
        }
      })
    }

    Console.print("One thread, with no work")
    time_alone("a plain lock", _ => semaphore.with_permit(Lock, () => {}))
    time_alone("with no key", _ => door.run(:snapshot, () => {}))
    time_alone("with a key", n => door.run(:put, n, () => {}))
    door.run(:put, -1, () => {
      time_alone("with a key, while another key is held", n => door.run(:put, n, () => {}))
    })

    for gap in [1, 9, 99] {
      time_alone("a snapshot for every {gap} puts", n => put_or_snapshot(door, n, gap))
    }

    compiled = gate.compile(Op.all, rules)
    report("a new gate, used once", 200_000, () => {
      for n in 0..200_000 {
        Gate.new(compiled, 4).run(:put, n, () => {})
      }
    })

    Console.print("100,000 tasks in line, half of them snapshots")
    time_backlog("puts on one key", _ => 0)
    time_backlog("puts on 100 keys", n => n / 2 % 100)
    time_backlog("puts on different keys", n => n)
  }
}
