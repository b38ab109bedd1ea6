// Runs a scheduler, and a whole gate, through generated arrivals and departures, one at a time. The
// judges check what it did after each.
import random
import sim
import tasks
import ../bundle { Bundle }
import ../gate { Gate, Gates }
import ../conflicts { Compatible }
import ../line { Ticket }
import ../scheduler { Scheduler }
import ./worlds { Arrived, KeyPick, KindPick, Mix, Numbering, Pick, Request, Shape, World }
import ./judges { Judges }

// A departure's number picks one of those present, who may be a holder or a waiter.
type Step = arrive(Request) | leave(u8)
type Limit = Int where 0 <= it <= 3

fn check_scheduler(world: World, max_overtakes: Size, steps: [Step]) {
  numbering = each(Numbering.all)
  var alone = Scheduler.new(world.compile(numbering), max_overtakes), present = List<Ticket>()
  var judges = Judges.new(world, max_overtakes)
  for step in steps {
    var admitted = List<Int>()
    match step {
      :arrive(request) => {
        (ticket, has_entered) = match request.shape {
          :single(pick) if not request.is_urgent => alone.arrive(pick.operation(numbering))
          else => {
            parts = numbering.operations(request.parts())
            alone.arrive_bundle(Bundle.new(parts, request.is_urgent))
          }
        }

        present.push(ticket)
        if has_entered { admitted.push(ticket.number) }
        judges.arrived(request)
      }
      :leave(choice) => if not present.is_empty() {
        at = Int(choice) % present.size
        expect alone.leave(present.remove(at), each => admitted.push(each.number))
        judges.left(at)
      }
    }

    expect admitted == judges.check(present.map(each => alone.is_inside(each)))
  }
}

// Runs the steps through a whole gate, with its shards and its hub.
fn check_gate(world: World, max_overtakes: Size, steps: [Step]) {
  numbering = each(Numbering.all)
  with Gates = gate.provider() {
    door = Gate.open(world.table(numbering), max_overtakes, period: each(0, 20))
    var present = List<Arrived>(), judges = Judges.new(world, max_overtakes)
    for step in steps {
      match step {
        :arrive(request) => {
          caller = request.arrive(door, numbering)
          expect caller.seat.is_inside() == (caller.wake is none)
          present.push(caller)
          judges.arrived(request)
        }
        :leave(choice) => if not present.is_empty() {
          at = Int(choice) % present.size
          caller = present.remove(at)
          for _ in 0..1 + Int(choice) % 2 { caller.seat.leave() }  // A cleanup may be repeated.
          judges.left(at)
        }
      }

      _ = judges.check(present.map(caller => caller.seat.is_inside()))
    }
  }
}

// A caller, and the steps at which it comes and goes.
data Stay { request: Request, from: Int, until: Int }

// Those who are left after the last step go in the order that they came.
fn stays_of(steps: [Step]) -> List<Stay> {
  var stays = List<Stay>(), present = List<Int>()
  for now, step in steps {
    match step {
      :arrive(request) => {
        present.push(stays.size)
        stays.push(Stay { request, from: now, until: steps.size + stays.size })
      }
      :leave(choice) => if not present.is_empty() {
        stays[present.remove(Int(choice) % present.size)].until = now
      }
    }
  }

  stays
}

// Makes each arrival a call of `run` in a task of its own, with a second for each step. A caller
// counts as inside only once its work has begun, so a wake that's lost or late breaks rule 3.
fn check_tasks(world: World, max_overtakes: Size, steps: [Step]) {
  sim.set_max_delay(0ms)
  (stays, start) = (stays_of(steps), Clock.monotonic())
  entered = with Gates = gate.provider() {
    door = Gate.new(world.table(:packed), max_overtakes)
    tasks.map_index(stays.size, id => {
      Stay { request, from, until } = stays[id]
      _ = tasks.sleep(1s * from)
      request.run(door, 1s * (until - from), () => {
        now = (Clock.monotonic() - start).seconds()
        _ = tasks.sleep(1s * (until - now))
        some(now)
      }) catch :timed_out {
        none
      }
    })
  }

  var present = List<Int>(), judges = Judges.new(world, max_overtakes)
  for now in 0..steps.size + stays.size {
    if stays.find_where(stay => stay.from == now) is some(id) {
      present.push(id)
      judges.arrived(stays[id].request)
    } else if present.find_where(id => stays[id].until == now) is some(at) {
      _ = present.remove(at)
      judges.left(at)
    }

    _ = judges.check(present.map(id => entered[id] is some(time) and time <= now))
  }
}

// Which callers a run has. Each variety takes in those before it, so the first failure is usually
// the simplest.
type Variety = single_calls | with_bundles | with_urgent

// Makes a step fit the variety. A bundle may become its first part, and none is left of an empty
// one.
fn Variety.narrow(self, step: Step) -> Step? {
  :arrive(request) = step else return step
  match self {
    :single_calls => Step.arrive(Request { shape: :single(try request.parts().first()) })
    :with_bundles => Step.arrive(Request { shape: request.shape })
    :with_urgent => step
  }
}

test "a scheduler, a gate and its tasks keep the rules in short runs" (
  world: World,
  max_overtakes: Limit,
  any_steps: List<Step>,
) {
  variety = each(Variety.all)
  steps = any_steps.filter_map(step => variety.narrow(step))
  check_scheduler(world, max_overtakes, steps)
  check_gate(world, max_overtakes, steps)
  check_tasks(world, max_overtakes, steps)
}

// The last kind comes once in `rarity`.
fn draw_pick(edit rng: random.Rng, rarity: Int) -> Pick {
  kind = if rng.below(rarity) == 0 { :d } else { KindPick.all[rng.below(3)] }
  Pick { kind, key: KeyPick.all[rng.below(KeyPick.all.size)] }
}

// Arrivals are likelier at first, and departures later.
fn rise_and_fall(edit rng: random.Rng, count: Int, rarity: Int, mix: Mix) -> List<Step> {
  List<Step>.filled_by(count, at => {
    if rng.below(count) >= at {
      :arrive(Request.draw(edit rng, mix, (edit source) => draw_pick(edit source, rarity)))
    } else {
      // Half of the departures are of the oldest few, who are likelier to be inside.
      :leave(u8(rng.below(if at % 2 == 0 { 3 } else { 256 })))
    }
  })
}

// How many callers in four are bundles, or are urgent.
type Share = Int where 1 <= it <= 4

// What's generated for a long run.
data Draw { seed: u32, small_limit: Limit, bundles: Share, urgent: Share }

// Returns a limit and a mix for each variety in turn.
fn Draw.each_variety(self) -> (Size, Mix) {
  match each(Variety.all) {
    :single_calls => (@small_limit, Mix {})
    :with_bundles => (@small_limit, Mix { bundles: @bundles })
    :with_urgent => (limit_for_urgency(@seed), Mix { bundles: @bundles - 1, urgent: @urgent })
  }
}

// A slow test is given only 200 draws, so this makes several runs of each.
fn Draw.each_rng(self, runs: Int) -> random.Rng { random.new(Int(@seed) * runs + each(0..runs)) }

// A small limit soon protects a whole crowd, and then urgency changes nothing.
fn limit_for_urgency(seed: u32) -> Size { [0, 1, 2, 3, 16, 1000][Int(seed) % 6] }

test "a scheduler keeps the rules and the order as a crowd builds up and drains" (draw: Draw) {
  (max_overtakes, mix) = draw.each_variety()
  var rng = draw.each_rng(runs: 2)
  var world = World { answers: [:never; 10] }
  for edit answer in world.answers { answer = Compatible.all[rng.below(3)] }
  check_scheduler(world, max_overtakes, rise_and_fall(edit rng, 200, rarity: 4, mix: mix))
}

test "a gate's shards and hub together decide as a plain gate would" (draw: Draw) {
  (max_overtakes, mix) = draw.each_variety()
  var rng = random.new(draw.seed), steps = List<Step>()
  world = World.with_local_kinds(edit rng)
  while steps.size < 200 {
    (count, rarity) = (rng.between(10, 120), rng.between(3, 20))
    steps.append(rise_and_fall(edit rng, count, rarity, mix))
  }

  check_gate(world, max_overtakes, steps)
}

test "each waiter is woken as soon as it has entered" (draw: Draw) {
  (max_overtakes, mix) = draw.each_variety()
  var rng = draw.each_rng(runs: 14)
  world = World.with_local_kinds(edit rng)
  check_tasks(world, max_overtakes, rise_and_fall(edit rng, 80, rarity: 6, mix: mix))
}

// The oldest few leave as others come, so bundles wait long enough to change their twins.
test "a scheduler keeps the order in a line that stays long" (seed: u32, urgent: Share) {
  var rng = random.new(seed)
  (world, mix) = (World.with_local_kinds(edit rng), Mix { bundles: 3, urgent: urgent - 1 })
  check_scheduler(
    world,
    limit_for_urgency(seed),
    List<Step>.filled_by(200, at => {
      if at < 30 or at % 2 == 0 {
        :arrive(Request.draw(edit rng, mix, (edit source) => draw_pick(edit source, rarity: 10)))
      } else {
        :leave(u8(rng.below(2)))
      }
    }),
  )
}
