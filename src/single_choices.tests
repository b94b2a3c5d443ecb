import ./model
import ./planner { best_plan }
import ./samples { compressor, generator, marked, plain }

test "unplugging something that goes on after the overload doesn't help" {
  limits = generator(1000, 1000)
  aboard = [plain("mixer", 300, 1000), plain("fan", 200, 800), compressor("fridge", 100, 200)]
  expect is_enough_to_unplug(best_plan(aboard, limits), limits) == [true, true, false]
}

test "unplugging the worst marked appliance is enough only if the next worst can restart" {
  (surge, is_enough) = each((1500, true), (1499, false))
  limits = generator(1000, surge)
  aboard = [marked("mixer", 100, 900), marked("blender", 100, 600), compressor("fridge", 100, 900)]
  expect is_enough_to_unplug(best_plan(aboard, limits), limits) == [is_enough, false, true]
}

test "one appliance is enough just when some order works without it" (small: model.SmallTruck) {
  truck = small.truck()
  plan = best_plan(truck.appliances, truck.generator)
  for at, is_enough in is_enough_to_unplug(plan, truck.generator) {
    rest = truck.appliances.filter(each => each != plan.order[at])
    expect is_enough == model.some_order_works(rest, truck.generator)
  }
}
