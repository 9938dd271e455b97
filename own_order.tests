const spare: List<Int> = [5, 1, 0, 1, 3, 5]

fn around_2(is_later_first: Bool) -> OwnOrder {
  OwnOrder { span: Span { start: 0, end: 6 }, home: 2, is_later_first }
}

test "the home comes first, and then the nearest, on the first side before the second" {
  expect around_2(true).periods() == [2, 3, 4, 5, 1, 0]
  expect around_2(false).periods() == [2, 1, 0, 3, 4, 5]
}

test "each way of going through the periods keeps to that order" {
  order = around_2(each(false, true))
  periods = order.periods()
  expect periods.map(period => order.place_of(period)).is_sorted()

  at = each(1..6)
  expect order.before(periods[at]).periods() == periods[..at]

  seen = Span { start: each(0..=at), end: at + 1 }
  unseen = periods.filter(period => not seen.has(period))
  expect order.outside(seen).periods() == unseen

  room = each(1, 2, 4, 6)
  expect order.outside(seen).first_with(room, MaxTree.new(spare))
    == unseen.first_where(period => spare[period] >= room)
}
