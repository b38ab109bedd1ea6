// Four threads rate dishes and read their averages. A dish's stars and its number of votes are
// separate counters, so a rating takes two steps. Ratings can overlap each other, but a reader or a
// reset that came between those steps would get the average wrong.
import cores
import gate { Gate, Gates }

type Op = rate | average | reset

Op is gate.Kind {
  fn index(self) -> Int { Int(self) }

  fn has_key(self) -> Bool { self is not :reset }  // The key is the dish.
}

// No rule names :reset, so it always runs alone.
const rules: List<(Op, Op, gate.Compatible)> = [
  (:rate, :rate, :always),
  (:average, :average, :always),
  (:rate, :average, :on_different_keys),
]

type Dish = soup | pie

fn rate(door: Gate<Op>, dish: Dish, stars: Int) {
  door.run(:rate, key: Int(dish), () => {
    Stars.add(dish, stars)
    Votes.add(dish, 1)
  })
}

fn average(door: Gate<Op>, dish: Dish) -> F64? {
  (stars, votes) = door.run(:average, key: Int(dish), () => (Stars.get(dish), Votes.get(dish)))
  if votes == 0 { none } else { F64(stars) / F64(votes) }
}

fn reset(door: Gate<Op>) {
  door.run(:reset, () => {
    Stars.clear()
    Votes.clear()
  })
}

// Every rating is of four stars, so any other average was read halfway through a change.
data WrongAverage { stars: F64 }

fn dine(door: Gate<Op>, meals: Int) {
  for meal in 0..meals {
    dish = Dish.all[meal % 2]
    rate(door, dish, 4)
    if average(door, dish) is some(stars) and stars != 4.0 { fail WrongAverage { stars } }
    if meal % 100 == 0 { reset(door) }
  }
}

fn serve(threads: Int, meals: Int) {
  with Gates = gate.provider(), Stars = Counters {}, Votes = Counters {} {
    door = Gate.new(gate.compile(Op.all, rules), max_overtakes: 4)
    cores.each(threads, _ => dine(door, meals))
  }
}

fn main() {
  serve(threads: 4, meals: 10_000)
  Console.print("4 threads read 40,000 averages, and every one was right.")
}

type Counters { by_dish: [Int; 2] = [0, 0] }

locked port Stars = Counters { add, get, clear }
locked port Votes = Counters { add, get, clear }

fn Counters.add(edit self, dish: Dish, amount: Int) { @by_dish[Int(dish)] += amount }

fn Counters.get(self, dish: Dish) -> Int { @by_dish[Int(dish)] }

fn Counters.clear(edit self) { @by_dish.fill(0) }
