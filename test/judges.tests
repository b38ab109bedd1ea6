// Two separate checks of who is inside a gate: one against the first three rules in NOTES.md, and
// one against a plain gate.
import ./worlds { Pick, Request, World }

// Ids rise in order of arrival. A single call has one part.
data Caller {
  id: Int,
  parts: List<Pick>,
  is_urgent: Bool = false,
  is_inside: Bool = false,
  is_leaving: Bool = false,
  overtaken: Int = 0,
}

// Is told who came, is inside and left, and fails if that breaks a rule. It makes no decisions. An
// `at` is a position among those present, in order of arrival.
pub type Referee { world: World, max_overtakes: Int, callers: List<Caller> = [], arrivals: Int = 0 }

pub fn Referee.new(world: World, max_overtakes: Int) -> Referee { Referee { world, max_overtakes } }

pub fn Referee.arrived(edit self, parts: [Pick]) {
  @callers.push(Caller { id: @arrivals, parts })
  @arrivals += 1
}

// A holder whose work has ended clashes with nobody, but it's still a reason to wait.
pub fn Referee.began_to_leave(edit self, at: Int) { @callers[at].is_leaving = true }

pub fn Referee.left(edit self, at: Int) { _ = @callers.remove(at) }

// Checks who of those present is inside after a step. Returns the ids of those who have entered.
pub fn Referee.check(edit self, is_inside: [Bool]) -> List<Int> {
  var admitted = List<Int>()
  for at, caller in @callers {
    expect is_inside[at] or not caller.is_inside or caller.is_leaving
    if is_inside[at] and not caller.is_inside { admitted.push(caller.id) }
  }

  for id in admitted { @entered(id) }
  @expect_no_needless_wait()
  admitted
}

fn Referee.entered(edit self, id: Int) {
  parts = @callers.first_where(caller => caller.id == id)?.parts else panic("a stranger entered")
  for edit other in @callers {
    if other.id == id {
      other.is_inside = true
    } else if @world.conflict(other.parts, parts) and not other.is_leaving {
      expect not other.is_inside  // Rule 1
      if other.id < id { other.overtaken += 1 }
      expect other.overtaken <= @max_overtakes  // Rule 2
    }
  }
}

fn Referee.expect_no_needless_wait(self) {
  for waiter in @callers {
    expect waiter.is_inside or @has_reason_to_wait(waiter)  // Rule 3
  }
}

fn Referee.has_reason_to_wait(self, waiter: Caller) -> Bool {
  @callers.any(other => {
    (other.is_inside or (other.id < waiter.id and other.overtaken == @max_overtakes))
      and @world.conflict(other.parts, waiter.parts)
  })
}

// A gate that keeps one list, and compares every pair in it.
type PlainGate { world: World, max_overtakes: Int, callers: List<Caller> = [] }

// Admits the waiter who is next, until there's none. Returns their ids.
fn PlainGate.admit_all(edit self) -> List<Int> {
  var admitted = List<Int>()
  while @find_next() is some(at) {
    @callers[at].is_inside = true
    admitted.push(@callers[at].id)
    parts = @callers[at].parts
    for edit earlier in @callers[..at] {
      if @world.conflict(earlier.parts, parts) { earlier.overtaken += 1 }
    }
  }

  admitted
}

// The oldest urgent waiter who may enter, or else the oldest ordinary one.
fn PlainGate.find_next(self) -> Int? {
  @callers.find_where(caller => caller.is_urgent and @may_enter(caller))
    else @callers.find_where(caller => @may_enter(caller))
}

fn PlainGate.may_enter(self, caller: Caller) -> Bool {
  not caller.is_inside and not @callers.any(other => {
    is_protected = other.id < caller.id and other.overtaken >= @max_overtakes
    (other.is_inside or is_protected) and @world.conflict(other.parts, caller.parts)
  })
}

// The two checks, which are told the same steps as the gate that's being tested.
pub type Judges { referee: Referee, plain: PlainGate }

pub fn Judges.new(world: World, max_overtakes: Size) -> Judges {
  Judges { referee: Referee.new(world, max_overtakes), plain: PlainGate { world, max_overtakes } }
}

pub fn Judges.arrived(edit self, request: Request) {
  parts = request.parts()
  @plain.callers.push(Caller { id: @referee.arrivals, parts, is_urgent: request.is_urgent })
  @referee.arrived(parts)
}

pub fn Judges.left(edit self, at: Int) {
  @referee.left(at)
  _ = @plain.callers.remove(at)
}

// Returns the ids of those who have entered, in the order that they should have.
pub fn Judges.check(edit self, is_inside: [Bool]) -> List<Int> {
  admitted = @plain.admit_all()
  expect @referee.check(is_inside) == admitted.sorted()
  expect is_inside == @plain.callers.map(each => each.is_inside)
  admitted
}
