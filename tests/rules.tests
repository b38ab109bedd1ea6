// Runs a scheduler, and a whole gate, through generated arrivals and departures. After each, what
// it did is checked in two separate ways: against the first three rules in NOTES.md, and against a
// plain gate.
import random
import sim
import tasks
import ../gate { Gate, Gates, Seat }
import ../conflicts { Compatible }
import ../line { Ticket }
import ../scheduler { Scheduler }
import ../worlds { KeyPick, KindPick, Numbering, Pick, World }

// Ids rise in order of arrival.
data Caller { id: Int, pick: Pick, is_inside: Bool = false, overtaken: Int = 0 }

// Is told who came, entered and left, and fails if that breaks a rule. It makes no decisions.
type Referee { world: World, max_overtakes: Int, callers: List<Caller> = [] }

fn Referee.entered(edit self, id: Int) {
  pick = @callers.first_where(caller => caller.id == id)?.pick else panic("a stranger entered")
  for edit other in @callers {
    if other.id == id {
      expect not other.is_inside
      other.is_inside = true
    } else if @world.conflict(other.pick, pick) {
      expect not other.is_inside  // Rule 1
      if other.id < id { other.overtaken += 1 }
      expect other.overtaken <= @max_overtakes  // Rule 2
    }
  }
}

fn Referee.expect_no_needless_wait(self) {
  for waiter in @callers.filter(caller => not caller.is_inside) {
    rivals = @callers.filter(other => @world.conflict(other.pick, waiter.pick))
    has_protected = rivals.any(other => other.id < waiter.id and other.overtaken == @max_overtakes)
    expect rivals.any(other => other.is_inside) or has_protected  // Rule 3
  }
}

// A gate that keeps one list, and compares every pair in it.
type PlainGate { world: World, max_overtakes: Int, callers: List<Caller> = [] }

// Admits the oldest waiter who may enter, until there's none. Returns their ids.
fn PlainGate.admit_all(edit self) -> List<Int> {
  var admitted = List<Int>()
  while @callers.find_where(caller => @may_enter(caller)) is some(at) {
    @callers[at].is_inside = true
    admitted.push(@callers[at].id)
    pick = @callers[at].pick
    for edit earlier in @callers[..at] {
      if @world.conflict(earlier.pick, pick) { earlier.overtaken += 1 }
    }
  }

  admitted
}

fn PlainGate.may_enter(self, caller: Caller) -> Bool {
  not caller.is_inside and not @callers.any(other => {
    is_protected = other.id < caller.id and other.overtaken >= @max_overtakes
    @world.conflict(other.pick, caller.pick) and (other.is_inside or is_protected)
  })
}

// The two checks, which are told the same steps as the gate that's being tested.
type Judges { referee: Referee, plain: PlainGate, arrivals: Int = 0 }

fn Judges.new(world: World, max_overtakes: Size) -> Judges {
  Judges { referee: Referee { world, max_overtakes }, plain: PlainGate { world, max_overtakes } }
}

fn Judges.arrived(edit self, pick: Pick) {
  @referee.callers.push(Caller { id: @arrivals, pick })
  @plain.callers.push(Caller { id: @arrivals, pick })
  @arrivals += 1
}

// `at` is a position among those present, in order of arrival.
fn Judges.left(edit self, at: Int) {
  _ = @referee.callers.remove(at)
  _ = @plain.callers.remove(at)
}

// Checks who of those present is inside after a step. Returns the ids of those who have entered.
fn Judges.check(edit self, is_inside: [Bool]) -> List<Int> {
  var admitted = List<Int>()
  for at, caller in @referee.callers {
    if is_inside[at] and not caller.is_inside { admitted.push(caller.id) }
  }

  for id in admitted { @referee.entered(id) }
  @referee.expect_no_needless_wait()
  expect admitted == @plain.admit_all()
  expect is_inside == @plain.callers.map(each => each.is_inside)
  admitted
}

// A departure's number picks one of those present, who may be a holder or a waiter.
type Step = arrive(Pick) | leave(u8)
type Limit = Int where 0 <= it <= 3

fn check_scheduler(world: World, max_overtakes: Size, steps: [Step]) {
  numbering = each(Numbering.all)
  var alone = Scheduler.new(world.compile(numbering), max_overtakes), present = List<Ticket>()
  var judges = Judges.new(world, max_overtakes)
  for step in steps {
    var admitted = List<Int>()
    match step {
      :arrive(pick) => {
        (ticket, has_entered) = alone.arrive(pick.operation(numbering))
        present.push(ticket)
        if has_entered { admitted.push(ticket.number) }
        judges.arrived(pick)
      }
      :leave(choice) => if not present.is_empty() {
        at = Int(choice) % present.size
        expect alone.leave(present.remove(at), each => admitted.push(each.number))
        judges.left(at)
      }
    }

    expect admitted == judges.check(present.map(each => alone.is_inside(each)))
  }
}

// Runs the steps through a whole gate, with its shards and its hub.
fn check_gate(world: World, max_overtakes: Size, steps: [Step]) {
  numbering = each(Numbering.all)
  with Gates = gate.provider() {
    door = Gate.open(world.table(numbering), max_overtakes, period: each(0, 20))
    var present = List<Seat>(), judges = Judges.new(world, max_overtakes)
    for step in steps {
      match step {
        :arrive(pick) => {
          (seat, wake) = door.arrive(pick.operation(numbering))
          expect seat.is_inside() == (wake is none)
          present.push(seat)
          judges.arrived(pick)
        }
        :leave(choice) => if not present.is_empty() {
          at = Int(choice) % present.size
          seat = present.remove(at)
          for _ in 0..1 + Int(choice) % 2 { seat.leave() }  // A cleanup may be repeated.
          judges.left(at)
        }
      }

      _ = judges.check(present.map(seat => seat.is_inside()))
    }
  }
}

// A caller, and the steps at which it comes and goes.
data Stay { pick: Pick, from: Int, until: Int }

// Those who are left after the last step go in the order that they came.
fn stays_of(steps: [Step]) -> List<Stay> {
  var stays = List<Stay>(), present = List<Int>()
  for now, step in steps {
    match step {
      :arrive(pick) => {
        present.push(stays.size)
        stays.push(Stay { pick, from: now, until: steps.size + stays.size })
      }
      :leave(choice) => if not present.is_empty() {
        stays[present.remove(Int(choice) % present.size)].until = now
      }
    }
  }

  stays
}

// Makes each arrival a call of `run` in a task of its own, with a second for each step. A caller
// counts as inside only once its work has begun, so a wake that's lost or late breaks rule 3.
fn check_tasks(world: World, max_overtakes: Size, steps: [Step]) {
  sim.set_max_delay(0ms)
  (stays, start) = (stays_of(steps), Clock.monotonic())
  entered = with Gates = gate.provider() {
    door = Gate.new(world.table(:packed), max_overtakes)
    tasks.map_index(stays.size, id => {
      Stay { pick, from, until } = stays[id]
      _ = tasks.sleep(1s * from)
      door.run(Numbering.packed.kind(pick.kind), pick.argument(), 1s * (until - from), () => {
        now = (Clock.monotonic() - start).seconds()
        _ = tasks.sleep(1s * (until - now))
        some(now)
      }) catch :timed_out {
        none
      }
    })
  }

  var present = List<Int>(), judges = Judges.new(world, max_overtakes)
  for now in 0..steps.size + stays.size {
    if stays.find_where(stay => stay.from == now) is some(id) {
      present.push(id)
      judges.arrived(stays[id].pick)
    } else if present.find_where(id => stays[id].until == now) is some(at) {
      _ = present.remove(at)
      judges.left(at)
    }

    _ = judges.check(present.map(id => entered[id] is some(time) and time <= now))
  }
}

test "the rules hold in short runs" (world: World, max_overtakes: Limit, steps: List<Step>) {
  check_scheduler(world, max_overtakes, steps)
  check_gate(world, max_overtakes, steps)
  check_tasks(world, max_overtakes, steps)
}

// Arrivals are likelier at first, and departures later. The last kind comes once in `rarity`.
fn rise_and_fall(edit rng: random.Rng, count: Int, rarity: Int) -> List<Step> {
  List<Step>.filled_by(count, at => {
    if rng.below(count) >= at {
      kind = if rng.below(rarity) == 0 { :d } else { KindPick.all[rng.below(3)] }
      :arrive(Pick { kind, key: KeyPick.all[rng.below(KeyPick.all.size)] })
    } else {
      // Half of the departures are of the oldest few, who are likelier to be inside.
      :leave(u8(rng.below(if at % 2 == 0 { 3 } else { 256 })))
    }
  })
}

test "the rules hold as a crowd builds up and drains" (seed: u32, max_overtakes: Limit) {
  var rng = random.new(seed)
  var world = World { answers: [:never; 10] }
  for edit answer in world.answers { answer = Compatible.all[rng.below(3)] }
  check_scheduler(world, max_overtakes, rise_and_fall(edit rng, 200, rarity: 4))
}

test "shards decide as one gate would" (seed: u32, max_overtakes: Limit) {
  var rng = random.new(seed), steps = List<Step>()
  world = World.with_local_kinds(edit rng)
  while steps.size < 200 {
    (count, rarity) = (rng.between(10, 120), rng.between(3, 20))
    steps.append(rise_and_fall(edit rng, count, rarity))
  }

  check_gate(world, max_overtakes, steps)
}

test "each waiter is woken as soon as it has entered" (seed: u32, max_overtakes: Limit) {
  var rng = random.new(seed)
  world = World.with_local_kinds(edit rng)
  check_tasks(world, max_overtakes, rise_and_fall(edit rng, 80, rarity: 6))
}
