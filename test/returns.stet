// Makes way where a few moves lead to 100,000 returns. It would take minutes if each pass looked at
// all placements, or if each return went through all of the periods in its amount's reach.
import overflow { Amount }
import ./support/timed

const count = 100_000

// An urgent amount that will leave its home, and a single unit that it'll make way for.
fn blocker(quantity: Int, home: Int, max_late: Int, priority: Int) -> List<Amount> {
  [Amount { quantity, home, priority: 2 * count, max_late }, Amount { quantity: 1, home, priority }]
}

fn time(name: Str, capacities: [Int], amounts: [Amount]) {
  moves = timed.make_way(name, capacities, amounts, :later, 10s).moves
  returns = moves.count(move => move.made_way_for == move.amount)
  if returns != count { panic("the wrong work returned") }
}

// All of them go from one period to another.
fn time_a_crowd(unit: Int) {
  total = count * unit
  late = List.filled(count, Amount { quantity: unit, home: 0, priority: 1, max_late: 1 })
  time("a crowd", [total + 1, total, total + 1], blocker(total + 1, 0, 2, 0) + late)
}

// Each has a period to itself, far from its home, and moves up by one.
fn time_a_queue(unit: Int) {
  late = List.filled(count, Amount { quantity: unit, home: 0, priority: 1, max_late: count })
  capacities = [unit + 1] + List.filled(count, unit) + [unit + 1]
  time("a queue", capacities, blocker(unit + 1, 0, count + 1, 0) + late)
}

// One chain pushes each out of its home, before either blocker can leave. Each ranks above the one
// that it then has to wait for, so there are as many passes as returns.
fn time_a_pass_each(unit: Int) {
  pushed = List.filled_by(count, home => Amount {
    quantity: unit,
    home,
    priority: 1 + home,
    max_late: 1,
    is_divisible: true,
  })

  rescued = Amount { quantity: unit, home: 0 }
  blockers = blocker(2 * unit + 1, count + 1, 1, -1) + blocker(2 * unit, 0, count + 1, -2)
  capacities = [3 * unit] + List.filled(count, unit) + [2 * unit + 1, 2 * unit + 1]
  time("a pass each", capacities, pushed + [rescued] + blockers)
}

fn main() {
  for unit in [2, 1 << 40] {
    time_a_crowd(unit)
    time_a_queue(unit)
    time_a_pass_each(unit)
  }
}
