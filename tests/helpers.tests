// Gives results as tuples, so that a test can write out a whole list on one line.
import overflow { Plan, Rescue }

// Each placement as (amount, quantity, period).
pub fn placed(plan: Plan) -> List<(Int, Int, Int)> {
  plan.placements.map(each => (Int(each.amount), each.quantity, Int(each.period)))
}

// Each unserved part as (amount, quantity).
pub fn missed(plan: Plan) -> List<(Int, Int)> {
  plan.unserved.map(each => (Int(each.amount), each.quantity))
}

// Each move as (amount, quantity, from, to, the amount that it made way for).
pub fn moved(rescue: Rescue) -> List<(Int, Int, Int, Int, Int)> {
  rescue.moves.map(each => {
    (Int(each.amount), each.quantity, Int(each.from), Int(each.to), Int(each.made_way_for))
  })
}

// Each newly served part as (amount, quantity, period, the moves before it).
pub fn newly_served(rescue: Rescue) -> List<(Int, Int, Int, Int)> {
  rescue.newly_served.map(each => {
    (Int(each.amount), each.quantity, Int(each.period), Int(each.moves_before))
  })
}
