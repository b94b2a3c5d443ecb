import ./model
import ./planner { best_plan }
import ./samples { compressor, generator, marked, plain, staying }

test "unplugging something that goes on after the overload doesn't help" {
  limits = generator(1000, 1000)
  aboard = [plain("mixer", 300, 1000), plain("fan", 200, 800), compressor("fridge", 100, 200)]
  expect is_enough_alone(best_plan(aboard, limits), limits) == [true, true, false]
}

test "unplugging the worst marked appliance is enough only if the next worst can restart" {
  (surge, is_enough) = each((1500, true), (1499, false))
  limits = generator(1000, surge)
  aboard = [marked("mixer", 100, 900), marked("blender", 100, 600), compressor("fridge", 100, 900)]
  expect is_enough_alone(best_plan(aboard, limits), limits) == [is_enough, false, true]
}

test "one appliance is enough just when some order works without it" (small: model.SmallTruck) {
  truck = small.truck()
  plan = best_plan(truck.appliances, truck.generator)
  for at, is_enough in is_enough_alone(plan, truck.generator) {
    rest = truck.appliances.filter(each => each != plan.order[at])
    expect is_enough == model.some_order_works(rest, truck.generator)
  }
}

// Appliances that draw nothing fill the truck, and never have to go.
test "the list is searched for with 20 appliances, and not with 21" {
  limits = generator(3, 4)
  aboard = [
    plain("oven", 3, 4),
    compressor("fridge", 1, 1),
    plain("a", 1, 1),
    plain("b", 1, 1),
    plain("c", 1, 1),
  ]
  (count, expected) = each((20, "oven c"), (21, "fridge a b c"))
  idle = List.filled_by(count - aboard.size, at => plain("idle {at}", 0, 0))
  listed = each(aboard + idle, idle + aboard)

  :all(split) = advise(best_plan(listed, limits), listed, limits) else panic("one isn't enough")
  expect split.unplugged.map(each => each.name).join(" ") == expected
}

test "what must stay on counts toward the 20" {
  limits = generator(4, 5)
  aboard = [plain("oven", 3, 4)] + List.filled_by(4, at => plain("lamp{at}", 1, 1))
  (count, expected) = each((20, "oven lamp3"), (21, "lamp0 lamp1 lamp2 lamp3"))
  idle = List.filled_by(count - aboard.size - 1, at => staying(plain("idle {at}", 0, 0)))
  listed = aboard + idle + [staying(compressor("fridge", 1, 1))]

  :all(split) = advise(best_plan(listed, limits), listed, limits) else panic("one isn't enough")
  expect split.unplugged.map(each => each.name).join(" ") == expected
}
