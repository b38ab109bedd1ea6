// Sends crowds through a gate, with their calls on the shards and the hub in generated orders. A
// caller is held up between any two of those calls, at times for long enough that many others come
// and go, and some are stopped there. A referee checks the rules after every call.
import random
import sim
import ./test/checkup { expect_as_good_as_new }
import ./test/judges { Referee }
import ./test/tally { Op }
import ./test/worlds { Arrived, Kind, KeyPick, KindPick, Mix, Pick, Request, World }

// A provider can't wait, so this one lets the real code be run a call at a time. Each run gets the
// replies so far over again, then makes one real call, and after that gets made-up replies.
type Stepper { replies: List<Reply> = [], calls: Int = 0, allowed: Int = 0, passes: Passes = [] }

// What the shards gave a bundle's parts.
type Passes = List<(Address, Pass)>

// The defaults are the made-up replies, which bring a run to its end.
data Reply {
  entry: Entry? = some(:forwarded(-1)),
  part: (Pass, Bool)? = (-1, false),
  answer: Answer? = some(:arrived(Arrival { ticket: Ticket { number: 0, slot: 0 } })),
  terms: Terms? = Terms { epoch: 0, kinds: 0 },
  report: Report? = Report { shard: 0, version: 0, guests: [] },
  recalled: (Int, Report?) = (0, none),
  has_left: Bool = true,
  chores: Chores = Chores {},
  wakes: List<tasks.Notify> = [],
}

fn Stepper.allow_a_call(edit self) { (@calls, @allowed) = (0, @allowed + 1) }

// Whether the last run needed no made-up reply.
fn Stepper.has_finished(self) -> Bool { @calls <= @allowed }

fn Stepper.reply(edit self, call: fn() -> Reply) -> Reply {
  @calls += 1
  if @calls == @allowed { @replies.push(call()) }
  @replies.get(@calls - 1) else Reply {}
}

fn Stepper.pass_on(edit self, call: fn()) {
  _ = @reply(() => {
    call()
    Reply {}
  })
}

// Makes the calls that the cleanups of a stopped arrival would. stripes.tests runs the real ones.
fn Stepper.clean_up(self, seat: Seat) {
  for reply in @replies {
    if reply.entry is some(:forwarded(pass) | :forwarded_past_guests(pass)) {
      Gates.release(seat.address, seat.id, pass, none)
    }

    if reply.answer is some(:recall(recall)) {
      Gates.give_up_recall(seat.address, seat.id, recall.id)
    }
  }
}

Stepper is Gates {
  forward take_address, give_back_address, open_hub, close_hub, close_shard, give_up_recall
  forward has_guest, is_inside, next_wake

  fn enter_shard(edit self, at: Address, id: GateId, operation: Operation, mask: Mask) -> Entry? {
    @reply(() => Reply { entry: Gates.enter_shard(at, id, operation, mask) }).entry
  }

  fn arrive(
    edit self,
    at: Address,
    id: GateId,
    newcomer: Newcomer,
    reports: [Report],
    receipt: Receipt?,
  ) -> Answer? {
    @reply(() => Reply { answer: Gates.arrive(at, id, newcomer, reports, receipt) }).answer
  }

  fn forward_part(edit self, at: Address, id: GateId, key: Int, mask: Mask) -> (Pass, Bool)? {
    part = @reply(() => Reply { part: Gates.forward_part(at, id, key, mask) }).part
    if @calls == @allowed and part is some((pass, _)) { @passes.push((at, pass)) }
    part
  }

  fn open_shard(edit self, at: Address, id: GateId, shard: Int) -> Terms? {
    @reply(() => Reply { terms: Gates.open_shard(at, id, shard) }).terms
  }

  fn set_terms(edit self, at: Address, id: GateId, terms: Terms) -> (Int, Report?) {
    @reply(() => Reply { recalled: Gates.set_terms(at, id, terms) }).recalled
  }

  fn report(edit self, at: Address, id: GateId) -> Report? {
    @reply(() => Reply { report: Gates.report(at, id) }).report
  }

  fn leave_shard(edit self, at: Address, id: GateId, ticket: Ticket) -> Bool {
    @reply(() => Reply { has_left: Gates.leave_shard(at, id, ticket) }).has_left
  }

  fn leave(edit self, at: Address, id: GateId, ticket: Ticket) -> Chores {
    @reply(() => Reply { chores: Gates.leave(at, id, ticket) }).chores
  }

  fn mirror(edit self, at: Address, id: GateId, report: Report) -> List<tasks.Notify> {
    @reply(() => Reply { wakes: Gates.mirror(at, id, report) }).wakes
  }

  fn lend(edit self, at: Address, id: GateId, terms: Terms) {
    @pass_on(() => Gates.lend(at, id, terms))
  }

  fn release(edit self, at: Address, id: GateId, pass: Pass, terms: Terms?) {
    @pass_on(() => Gates.release(at, id, pass, terms))
  }
}

// The seats are those of the referee's callers, in the same order.
type Sightings { referee: Referee, seats: List<Seat> = [] }

shared port Witness = Sightings { arrived, left, check }

fn Sightings.arrived(edit self, request: Request, seat: Seat) {
  @referee.arrived(request.parts())
  @seats.push(seat)
}

// A guest may keep others waiting until it has finished leaving. Anyone else is gone at once.
fn Sightings.left(edit self, seat: Seat, has_finished: Bool) {
  at = @seats.find(seat) else return
  if seat.route is :guest and not has_finished { return @referee.began_to_leave(at) }
  @referee.left(at)
  _ = @seats.remove(at)
}

fn Sightings.check(edit self) { _ = @referee.check(@seats.map(seat => seat.is_inside())) }

// Returns true if the caller is stopped meanwhile.
fn hold_up(edit rng: random.Rng) -> Bool {
  _ = tasks.sleep(1ms * rng.below(if rng.below(5) == 0 { 100 } else { 4 }))
  rng.below(25) == 0
}

// Each run makes a bundle's forwardings over again, so `visit` releases their passes instead.
fn arrive_as(door: Gate<Kind>, request: Request) -> (Seat, tasks.Notify?) {
  Arrived { seat, wake, forwardings } = request.arrive(door)
  for forwarding in take forwardings { forwarding.cancel_cleanup() }
  (seat, wake)
}

// Returns none if the caller was stopped before it had arrived.
fn arrive_in_steps(
  door: Gate<Kind>,
  request: Request,
  edit stepper: Stepper,
  edit rng: random.Rng,
) -> (Seat, tasks.Notify?)? {
  loop {
    stepper.allow_a_call()
    (seat, wake) = with Gates = edit stepper { arrive_as(door, request) }

    // Nothing that others do may keep a caller from its place in line.
    expect stepper.replies.count(reply => reply.answer is some(:recall(_))) <= 1
    if stepper.has_finished() { Witness.arrived(request, seat) }
    Witness.check()
    if stepper.has_finished() { return (seat, wake) }
    if hold_up(edit rng) {
      _ = hold_up(edit rng)
      stepper.clean_up(seat)
      Witness.check()
      return none
    }
  }
}

fn leave_in_steps(seat: Seat, edit rng: random.Rng) {
  var stepper = Stepper {}
  loop {
    stepper.allow_a_call()
    with Gates = edit stepper { seat.leave() }
    Witness.left(seat, stepper.has_finished())
    Witness.check()
    if stepper.has_finished() { return }
    if hold_up(edit rng) { stepper = Stepper {} }  // A cleanup that's stopped starts again.
  }
}

fn visit(door: Gate<Kind>, request: Request, edit rng: random.Rng) {
  var stepper = Stepper {}
  if arrive_in_steps(door, request, edit stepper, edit rng) is some((seat, wake)) {
    stay(seat, wake, edit rng)
  }

  for (address, pass) in stepper.passes {
    _ = hold_up(edit rng)
    Gates.release(address, door.id, pass, none)
    Witness.check()
  }
}

fn stay(seat: Seat, wake: tasks.Notify?, edit rng: random.Rng) {
  // Most callers wait forever, so that a lost wake can't go unnoticed.
  timeout = if rng.below(4) == 0 { 1ms * rng.below(30) } else { forever }
  start = Clock.monotonic()
  has_entered = if wake is some(entered) { wait_for_turn(seat, entered, timeout) } else { true }
  is_in_time = wake is none or Clock.monotonic() - start < timeout
  expect has_entered == (seat.is_inside() and is_in_time)
  if has_entered { _ = tasks.sleep(1ms * rng.below(20)) }
  leave_in_steps(seat, edit rng)
}

fn check_crowd(size: Int, mix: Mix, edit rng: random.Rng) {
  (world, max_overtakes) = (World.with_local_kinds(edit rng), rng.below(3))
  (gap, rarity, key_count) = (rng.between(2, 40), rng.between(2, 12), rng.between(1, 4))
  seed = rng.below(1 << 32)
  with Gates = provider(), Witness = Sightings { referee: Referee.new(world, max_overtakes) } {
    period = [0, 2, 50][rng.below(3)]
    door = Gate.open(world.table(:packed), max_overtakes, period)
    tasks.each_index(size, caller => {
      var own = random.new(seed + caller)
      request = Request.draw(edit own, mix, (edit source) => {
        kind = if source.below(rarity) == 0 { :d } else { KindPick.all[source.below(3)] }
        Pick { kind, key: KeyPick.all[source.below(key_count)] }
      })

      _ = tasks.sleep(1ms * own.below(size * gap))
      visit(door, request, edit own)
    })

    expect_as_good_as_new(door, period)
  }
}

// A large crowd mostly ends up at the hub, so the small ones try the shards more.
test "single calls keep the rules in any order of their locked calls" (seed: u32) {
  sim.set_max_delay(0ms)
  var rng = random.new(seed)
  for _ in 0..30 { check_crowd(rng.between(3, 12), Mix {}, edit rng) }
  check_crowd(60, Mix {}, edit rng)
}

test "bundles keep the rules in any order of their locked calls" (seed: u32) {
  sim.set_max_delay(0ms)
  var rng = random.new(seed)
  for _ in 0..20 {
    check_crowd(rng.between(3, 12), Mix { bundles: rng.between(1, 3) }, edit rng)
  }

  check_crowd(40, Mix { bundles: rng.between(1, 4) }, edit rng)
}

test "urgent callers keep the rules in any order of their locked calls" (seed: u32) {
  sim.set_max_delay(0ms)
  var rng = random.new(seed)
  mix = Mix { bundles: rng.below(3), urgent: rng.between(1, 3) }
  for _ in 0..20 { check_crowd(rng.between(3, 12), mix, edit rng) }
  check_crowd(40, mix, edit rng)
}

test "a reset gets in however many others come between its calls" with Gates = provider() {
  door = Gate.new(tally.compile(), max_overtakes: 0)
  var stepper = Stepper {}
  for _ in 0..10 {
    for _ in 0..2 * lender.usual_period {
      door.run(:add, 0, () => {})
    }

    stepper.allow_a_call()
    (seat, _) = with Gates = edit stepper {
      door.arrive_single(Operation { kind: Op.reset.index() })
    }

    if stepper.has_finished() {
      expect seat.is_inside()
      break
    }
  }

  expect stepper.has_finished()
}
