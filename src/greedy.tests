import ./model
import ./planner { best_plan }
import ./samples { compressor, generator, marked, plain, staying }
import ./truck { Truck }

fn expect_keeps_what_fits(truck: Truck) {
  split = keep_what_fits(best_plan(truck.appliances, truck.generator).order, truck.generator)

  expect split.unplugged == model.left_over(truck)
  expect model.some_order_works(split.kept, truck.generator)
  for each in split.unplugged {
    expect not model.some_order_works(split.kept + [each], truck.generator)
  }
}

test "what's kept works, and nothing is unplugged needlessly" (small: model.SmallTruck) {
  expect_keeps_what_fits(small.truck())
}

// The limits start from the least that what must stay on needs, which drawn ones seldom are.
test "what must stay on is kept first" (drawn: model.StayingTruck) {
  appliances = drawn.truck().appliances
  needed = appliances.filter(each => each.must_stay_on)
  running = needed.sum(each => each.running)
  peak = model.lowest_peak(needed)
  for room in [0, 1, 3, 6] {
    expect_keeps_what_fits(Truck { generator: generator(running + room, peak + room), appliances })
    expect_keeps_what_fits(Truck { generator: generator(peak + room, peak + room), appliances })
  }
}

test "what must stay on is left room to start after the others, and to restart" {
  (first, last, least_surge) = each(
    (plain("fan", 2, 8), plain("pump", 1, 7), 9),
    (plain("fan", 2, 8), marked("mixer", 1, 7), 9),
    (marked("fan", 2, 8), compressor("fridge", 1, 3), 11),
  )
  order = [first, staying(last)]
  expect keep_what_fits(order, generator(3, least_surge)).unplugged.is_empty()
  expect keep_what_fits(order, generator(3, least_surge - 1)).unplugged == [first]
}

test "a marked appliance that isn't kept needs no room to restart" {
  aboard = [marked("mixer", 1, 11), marked("blender", 1, 5), plain("a", 6, 6), plain("b", 5, 5)]
  split = keep_what_fits(aboard, generator(10, 10))
  expect split.unplugged.map(each => each.name).join(" ") == "mixer a"
}

test "a need too large for an Int is exact" {
  most = Int.max_value()
  order = [marked("a", 0, most), plain("b", most, most), staying(compressor("c", most, most))]
  expect keep_what_fits(order, generator(most, most)).unplugged == order[..2]
}
