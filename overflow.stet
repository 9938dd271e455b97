// Spills amounts that exceed each period's capacity into later or earlier periods, by priority and
// within shelf lives, and shows where every unit ended up.
//
// A period is a position in the list of capacities, and an amount is known by its position in the
// list of amounts. Both count from 0.

pub module

// Something that needs capacity, such as an order's hours of work.
pub data Amount {
  quantity: Int,

  // The period that it belongs in.
  home: Int,

  // A higher number is served first.
  priority: Int = 0,

  // Whether it may be spread over several periods, or served only in part.
  is_divisible: Bool = false,
}

// Some or all of an amount, served in one period.
pub data Placement { amount: Size, period: Size, quantity: Int }

// The part of an amount that no period had room for.
pub data Unserved { amount: Size, quantity: Int }

pub data Plan {
  // In order of period, and within a period, in the order that they were given room.
  placements: List<Placement>,

  // In the order of the amounts. One that was served in full isn't listed.
  unserved: List<Unserved>,

  // The capacity that each period has left.
  spare: List<Int>,
}

// Why the input was refused. A case holds the position of the period or the amount at fault.
pub type Problem = negative_capacity(Size) | negative_quantity(Size) | no_such_home(Size)

Problem is Shown {
  fn text(self) -> Text {
    match self {
      :negative_capacity(period) => "period {period} has a negative capacity"
      :negative_quantity(amount) => "amount {amount} has a negative quantity"
      :no_such_home(amount) => "the home of amount {amount} isn't one of the periods"
    }
  }
}

// Fills each period with its own amounts, by priority.
pub fn spill(capacities: [Int], amounts: [Amount]) -> Plan fails Problem {
  check_input(capacities, amounts)

  var draft = Draft.new(capacities, amounts)
  for index in serving_order(amounts) { draft.place_at_home(index, amounts[index]) }

  Plan {
    placements: draft.placements.sorted_by(placement => placement.period),
    unserved: list_unserved(draft.left),
    spare: draft.spare,
  }
}

fn check_input(capacities: [Int], amounts: [Amount]) fails Problem {
  for period, capacity in capacities {
    if capacity < 0 { fail :negative_capacity(period) }
  }

  for index, amount in amounts {
    if amount.quantity < 0 { fail :negative_quantity(index) }
    if amount.home < 0 or amount.home >= capacities.size { fail :no_such_home(index) }
  }
}

// The positions of the amounts, in the order that they get to choose.
fn serving_order(amounts: [Amount]) -> List<Size> {
  var order: List<Size> = List.filled_by(amounts.size, index => index)
  order.sort_by(index => -i128(amounts[index].priority))
  order
}

fn list_unserved(left: [Int]) -> List<Unserved> {
  var unserved = List<Unserved>()
  for index, quantity in left {
    if quantity > 0 { unserved.push(Unserved { amount: index, quantity }) }
  }

  unserved
}

// A plan that's being made. `left` has the part of each amount that isn't placed yet.
type Draft { spare: List<Int>, left: List<Int>, placements: List<Placement> }

fn Draft.new(capacities: [Int], amounts: [Amount]) -> Draft {
  Draft { spare: copy capacities, left: amounts.map(amount => amount.quantity), placements: [] }
}

fn Draft.place_at_home(edit self, index: Size, amount: Amount) {
  if @left[index] > 0 and @spare[amount.home] >= amount.smallest_part() {
    @place(index, amount.home)
  }
}

// Places as much of an amount as the period has room for.
fn Draft.place(edit self, index: Size, period: Size) {
  quantity = min(@left[index], @spare[period])
  @left[index] -= quantity
  @spare[period] -= quantity
  @placements.push(Placement { amount: index, period, quantity })
}

// The least room that's of any use to it.
fn Amount.smallest_part(self) -> Int {
  if @is_divisible { 1 } else { @quantity }
}
