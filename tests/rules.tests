// Runs the scheduler through generated arrivals and departures. After each, what it did is checked
// in two separate ways: against the first three rules in NOTES.md, and against a plain gate.
import random
import ../conflicts { Compatible }
import ../line { Ticket }
import ../scheduler { Scheduler }
import ../worlds { KeyPick, KindPick, Numbering, Pick, World }

// Ids rise in order of arrival.
data Caller { id: Int, pick: Pick, is_inside: Bool = false, overtaken: Int = 0 }

// Is told who came, entered and left, and fails if that breaks a rule. It makes no decisions.
type Referee { world: World, max_overtakes: Int, callers: List<Caller> = [] }

fn Referee.entered(edit self, id: Int) {
  pick = @callers.first_where(caller => caller.id == id)?.pick else panic("a stranger entered")
  for edit other in @callers {
    if other.id == id {
      expect not other.is_inside
      other.is_inside = true
    } else if @world.conflict(other.pick, pick) {
      expect not other.is_inside  // Rule 1
      if other.id < id { other.overtaken += 1 }
      expect other.overtaken <= @max_overtakes  // Rule 2
    }
  }
}

fn Referee.expect_no_needless_wait(self) {
  for waiter in @callers.filter(caller => not caller.is_inside) {
    rivals = @callers.filter(other => @world.conflict(other.pick, waiter.pick))
    has_protected = rivals.any(other => other.id < waiter.id and other.overtaken == @max_overtakes)
    expect rivals.any(other => other.is_inside) or has_protected  // Rule 3
  }
}

// A gate that keeps one list, and compares every pair in it.
type PlainGate { world: World, max_overtakes: Int, callers: List<Caller> = [] }

// Admits the oldest waiter who may enter, until there's none. Returns their ids.
fn PlainGate.admit_all(edit self) -> List<Int> {
  var admitted = List<Int>()
  while @callers.find_where(caller => @may_enter(caller)) is some(at) {
    @callers[at].is_inside = true
    admitted.push(@callers[at].id)
    pick = @callers[at].pick
    for edit earlier in @callers[..at] {
      if @world.conflict(earlier.pick, pick) { earlier.overtaken += 1 }
    }
  }

  admitted
}

fn PlainGate.may_enter(self, caller: Caller) -> Bool {
  not caller.is_inside and not @callers.any(other => {
    is_protected = other.id < caller.id and other.overtaken >= @max_overtakes
    @world.conflict(other.pick, caller.pick) and (other.is_inside or is_protected)
  })
}

// A departure's number picks one of those present, who may be a holder or a waiter.
type Step = arrive(Pick) | leave(u8)
type Limit = Int where 0 <= it <= 3

fn check_steps(world: World, max_overtakes: Size, steps: [Step]) {
  numbering = each(Numbering.all)
  var gate = Scheduler.new(world.compile(numbering), max_overtakes), present = List<Ticket>()
  var referee = Referee { world, max_overtakes }, plain = PlainGate { world, max_overtakes }
  for step in steps {
    var admitted = List<Int>()
    match step {
      :arrive(pick) => {
        ticket = gate.arrive(pick.operation(numbering))
        present.push(ticket)
        if gate.is_inside(ticket) { admitted.push(ticket.number) }
        referee.callers.push(Caller { id: ticket.number, pick })
        plain.callers.push(Caller { id: ticket.number, pick })
      }
      :leave(choice) => if not present.is_empty() {
        ticket = present.remove(Int(choice) % present.size)
        gate.leave(ticket, each => admitted.push(each.number))
        referee.callers.retain(caller => caller.id != ticket.number)
        plain.callers.retain(caller => caller.id != ticket.number)
      }
    }

    for id in admitted { referee.entered(id) }
    referee.expect_no_needless_wait()
    expect admitted == plain.admit_all()
    expect present.map(each => gate.is_inside(each)) == plain.callers.map(each => each.is_inside)
  }
}

test "the rules hold in short runs" (world: World, max_overtakes: Limit, steps: List<Step>) {
  check_steps(world, max_overtakes, steps)
}

test "the rules hold as a crowd builds up and drains" (seed: u32, max_overtakes: Limit) {
  var rng = random.new(seed)
  var world = World { answers: [:never; 10] }
  for edit answer in world.answers { answer = Compatible.all[rng.below(3)] }
  steps = List<Step>.filled_by(200, at => {
    if rng.below(200) >= at {
      :arrive(Pick { kind: KindPick.all[rng.below(4)], key: KeyPick.all[rng.below(3)] })
    } else {
      // Half of the departures are of the oldest few, who are likelier to be inside.
      :leave(u8(rng.below(if at % 2 == 0 { 3 } else { 256 })))
    }
  })

  check_steps(world, max_overtakes, steps)
}
