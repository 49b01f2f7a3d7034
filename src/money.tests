fn between(least: Money, most: Money, weight: Size = 1) -> Part { Part { weight, least, most } }

test "a part stays at the edge of its range, and the others share the difference" {
  expect divide_within(90, [between(0, 6), between(0, 90), between(0, 90, 2)]) == [6, 28, 56]
  expect divide_within(90, [between(60, 90), between(0, 90), between(0, 90, 2)]) == [60, 10, 20]
}

test "a part isn't left at an edge that another's range takes it away from" {
  expect divide_within(90, [between(70, 90), between(0, 25), between(0, 90)]) == [70, 10, 10]
  expect divide_within(90, [between(35, 90), between(0, 2), between(0, 90)]) == [44, 2, 44]
}

type Small = Int where 1 <= it <= 5

// The model hands out a cent at a time, each to the part with room that has least for its weight.
test "the parts are those of a slow model, give or take rounding" (
  drawn: [(Small, u8, u8); 6],
  fullness: u8,
) {
  parts = drawn.map(((weight, least, room)) => {
    between(Money.units(least), Money.units(Int(least) + room), weight)
  })

  var model = parts.map(part => part.least.units)
  for _ in 0..drawn.sum(part => Int(part.2)) * fullness / 255 {
    with_room = List.filled_by(parts.size, i => i).filter(i => model[i] < parts[i].most.units)
    neediest = with_room.min_by(i => (2 * model[i] + 1) * 60 / parts[i].weight) else never
    model[neediest] += 1
  }

  for i, amount in divide_within(Money.units(model.sum()), parts) {
    expect (amount.units - model[i]).abs() <= 2
  }
}
