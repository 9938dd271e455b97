// Makes way in twelve months that hold hundreds of thousands of orders. It would take minutes if a
// move, or the search for one, went through all of a period's placements.
import overflow { Amount }
import ./support/timed { Answer }

fn time_crowded_months() {
  amounts = List.filled_by(400_000, i => Amount {
    quantity: 1 + i % 41 % 40,
    home: min(i % 12, i / 12 % 12),
    priority: i % 11 % 10,
    max_late: i % 13 % 4,
    is_divisible: true,
  })

  rescue = timed.make_way("crowded months", List.filled(12, 633_333), amounts, :later)
  timed.check(rescue, Answer {
    moves: 815_826,
    short_amounts: 62_692,
    unserved: 1_257_335,
    fingerprint: 8103979096511322346,
  })
}

fn main() { time_crowded_months() }
