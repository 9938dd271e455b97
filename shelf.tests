// Compares a shelf with a plain list, through far more splits and exits than the slow model's plans
// lead to. It also checks that no exit stays listed once it's gone, which only affects speed.
import random

fn draw_span_around(period: Size, period_count: Size, edit rng: random.Rng) -> Span {
  Span { start: rng.below(period + 1), end: period + 1 + rng.below(period_count - period) }
}

test "a shelf holds and finds what a plain list does" (seed: u32) {
  var rng = random.new(seed)

  // In a long plan, larger work goes further, so that there are too many exits to list.
  is_long = rng.below(4) == 0
  period_count = 1 + rng.below(if is_long { 60 } else { 9 })
  period = rng.below(period_count)
  exits = List.filled_by(1 + rng.below(600), _ => {
    reach = draw_span_around(period, period_count, edit rng)
    need = if is_long { reach.end - reach.start } else { 1 + rng.below(30) }
    Exit { reach, need: if rng.below(200) == 0 { 0 } else { need } }
  })

  var held = List.filled(exits.size, 0)
  var shelf = Shelf {
    period,
    ranks: Ranks { start: 0, end: exits.size },
    setting: proof_only(Setting { period_count, exits }),
  }

  // It mostly fills at first, and then mostly empties.
  for step in 0..1_000 {
    rank = rng.below(exits.size)
    if rng.below(1_000) > step {
      shelf.add(Entry { rank, quantity: 2, exit: exits[rank] })
      held[rank] += 2
    } else if held[rank] > 0 {
      quantity = 1 + rng.below(held[rank])
      _ = shelf.remove(Entry { rank, quantity, exit: exits[rank] })
      held[rank] -= quantity
    }

    expect shelf.quantity_of(rank) == held[rank]
    if step % 20 != 0 { continue }

    entries = List
      .filled_by(exits.size, each => Entry { rank: each, quantity: held[each], exit: exits[each] })
      .filter(entry => entry.quantity > 0)
    expect shelf.entries() == entries
    expect is_long or shelf.exits.all(exit => entries.any(entry => entry.exit.covers(exit)))

    spare = List.filled_by(period_count, _ => Int(rng.below(if is_long { 20 } else { 5 })))
    seen = draw_span_around(period, period_count, edit rng)
    can_leave = entries.filter(entry => {
      others = List.filled_by(period_count, each => each).filter(each => not seen.has(each))
      others.any(each => entry.exit.reach.has(each) and spare[each] >= entry.exit.need)
    })

    helped = if rng.below(2) == 0 { rank } else { can_leave.last()?.rank else rank }
    expected = can_leave.last_where(entry => entry.rank != helped)
    expect shelf.last_to_leave(helped, seen, MaxTree.new(spare))?.rank == expected?.rank
  }
}
