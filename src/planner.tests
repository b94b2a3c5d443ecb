import ./model
import ./samples { compressor, generator, marked, plain }

fn Plan.names(self) -> Text { @order.map(each => each.name).join(" ") }

test "a step allows for the compressors that are already on, and so does the rest of the day" {
  plan = best_plan(
    [compressor("fridge", 200, 900), compressor("freezer", 300, 1000), plain("fan", 100, 500)],
    generator(1000, 2500),
  )

  expect plan.names() == "fan fridge freezer"
  expect plan.steps.map(step => step.continuous) == [900, 700, 400]
  expect plan.steps.map(step => step.surge) == [2000, 1500, 500]
  expect plan.rest_of_day == Spare { continuous: 400, surge: 500 }
  expect plan.is_safe()
}

test "the appliance with the highest starting watts doesn't always go first" {
  plan = best_plan([plain("oven", 900, 1000), plain("mixer", 100, 800)], generator(1000, 1100))
  expect plan.names() == "mixer oven"
  expect plan.is_safe()
}

test "a load may reach a limit, but not pass it by a watt" {
  aboard = [compressor("fridge", 200, 900), plain("lights", 100, 100)]
  expect best_plan(aboard, generator(300, 1000)).is_safe()
  expect best_plan(aboard, generator(299, 1000)).least == Spare { continuous: -1, surge: 0 }
  expect best_plan(aboard, generator(300, 999)).least == Spare { continuous: 0, surge: -1 }
}

test "appliances that tie stay in the order that they were listed" {
  aboard = [plain("c", 5, 6), plain("a", 9, 10), plain("b", 1, 2)]
  expect best_plan(aboard, generator(99, 99)).names() == "c a b"
}

test "an empty truck leaves the whole generator spare" {
  expect best_plan([], generator(5, 7)).least == Spare { continuous: 5, surge: 7 }
}

test "totals too large for an Int are exact" {
  most = Int.max_value()
  plan = best_plan(List.filled(3, compressor("a", most, most)), generator(most, most))
  expect plan.least == Spare { continuous: i128(most) * -2, surge: i128(most) * -2 }
}

test "a marked restart counts against the surge limit only, and may reach it" {
  aboard = [marked("blender", 100, 500), compressor("fridge", 200, 900)]
  expect best_plan(aboard, generator(300, 1400)).least == Spare { continuous: 0, surge: 0 }
  expect best_plan(aboard, generator(300, 1399)).least == Spare { continuous: 0, surge: -1 }
}

test "a marked restart too large for an Int is exact" {
  most = Int.max_value()
  plan = best_plan([marked("a", 0, most), compressor("b", 0, most)], generator(0, 0))
  expect plan.rest_of_day.surge == i128(most) * -2
}

test "agrees with trying every order" (small: model.SmallTruck) {
  truck = small.truck()
  plan = best_plan(truck.appliances, truck.generator)
  lowest_peak = model.lowest_peak(truck.appliances)

  expect plan.order.sorted_by(each => each.name[..]) == truck.appliances
  expect model.peak(plan.order) == lowest_peak
  expect plan.least.surge == truck.generator.surge - lowest_peak
  expect plan.is_safe() == model.some_order_works(truck.appliances, truck.generator)
}
