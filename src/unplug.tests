import ./planner { best_plan }
import ./samples { compressor, generator, plain, staying }

// Appliances that draw nothing fill the truck, and never have to go.
test "the list is searched for with 20 appliances, and not with 21" {
  limits = generator(3, 4)
  aboard = [
    plain("oven", 3, 4),
    compressor("fridge", 1, 1),
    plain("a", 1, 1),
    plain("b", 1, 1),
    plain("c", 1, 1),
  ]
  (count, expected) = each((20, "oven c"), (21, "fridge a b c"))
  idle = List.filled_by(count - aboard.size, at => plain("idle {at}", 0, 0))
  listed = each(aboard + idle, idle + aboard)

  :all(split) = advise(best_plan(listed, limits), listed, limits) else panic("one isn't enough")
  expect split.unplugged.map(each => each.name).join(" ") == expected
}

test "what must stay on counts toward the 20" {
  limits = generator(4, 5)
  aboard = [plain("oven", 3, 4)] + List.filled_by(4, at => plain("lamp{at}", 1, 1))
  (count, expected) = each((20, "oven lamp3"), (21, "lamp0 lamp1 lamp2 lamp3"))
  idle = List.filled_by(count - aboard.size - 1, at => staying(plain("idle {at}", 0, 0)))
  listed = aboard + idle + [staying(compressor("fridge", 1, 1))]

  :all(split) = advise(best_plan(listed, limits), listed, limits) else panic("one isn't enough")
  expect split.unplugged.map(each => each.name).join(" ") == expected
}
