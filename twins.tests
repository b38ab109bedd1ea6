type Number = Int where 0 <= it < 6

// Each step has a waiter join if it isn't here, and otherwise leave.
test "just the earliest twin is parked, in whatever order they come and go" (steps: List<Number>) {
  var twins = Twins.new(), lot = Parking.new()
  likeness = Likeness { chains: [chains.lane_of(0)], is_urgent: false }
  for number in steps {
    if twins.likenesses.has(number) {
      twins.leave(edit lot, number)
    } else {
      twins.join(edit lot, number, likeness, 0)
    }

    expect lot.spots.keys() == twins.likenesses.keys().sorted().first_items(1)
    expect twins.members.size == lot.spots.size
  }
}
