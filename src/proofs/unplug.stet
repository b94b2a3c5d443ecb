// What leaving an appliance out, or adding one, does to a truck.
part of unplug

// Leaving one appliance out lightens just the steps after it, and the rest of the day.
proof fn safe_without(order: [Appliance], generator: Generator, at: Int) {
  require 0 <= at < order.size
  claim is_safe(order.without(at), generator)
    == (running_load(order) - order[at].running <= generator.continuous
      and day_within(order.without(at), generator.surge)
      and (every step in 0..at { starting_load(order, step) <= generator.surge })
      and every step in at + 1..order.size {
        starting_load(order, step) - reserved(order[at]) <= generator.surge
      })

  rest = order.without(at)

  prove every step in at + 1..order.size {
    starting_load(order, step) - reserved(order[at]) == starting_load(rest, step - 1)
  }
}

// The worst marked restart sets the peak for the rest of the day. So leaving out any other
// appliance lowers that peak by just what it reserved.
proof fn day_without(plan: Plan, generator: Generator, at: Int) {
  require has_true_figures(plan, generator), releases_most_first(plan.order)
  require 0 <= at < plan.order.size
  claim if plan.order.find_where(each => each.is_marked) != at {
    day_within(plan.order.without(at), generator.surge)
      == (plan.rest_of_day.surge + reserved(plan.order[at]) >= 0)
  }

  order = plan.order
  rest = order.without(at)
  if order.find_where(each => each.is_marked) is some(worst) and worst != at {
    // The worst is still among the rest.
    prove rest[if worst < at { worst } else { worst - 1 }] == order[worst]
  }
}

// The best order is still the best with one appliance left out, since it's still sorted.
proof fn rest_needs_no_new_order(order: [Appliance], generator: Generator, at: Int) {
  require releases_most_first(order), 0 <= at < order.size
  claim is_safe(order.without(at), generator) != is_impossible(order.without(at), generator)

  sorted_order_decides(order.without(at), order.without(at), generator)
}

// If a truck is impossible, so is that truck with one more appliance.
proof fn more_never_helps(
  fewer: [Appliance],
  added: Appliance,
  more: [Appliance],
  generator: Generator,
) {
  require is_impossible(fewer, generator), is_permutation(more, fewer + [added])
  claim is_impossible(more, generator)

  prove every order: [Appliance] {
    if is_permutation(order, more) { not is_safe(order, generator) }
  } by {
    order_with_more_fails(fewer, added, order, generator)
  }
}

proof fn order_with_more_fails(
  fewer: [Appliance],
  added: Appliance,
  order: [Appliance],
  generator: Generator,
) {
  require is_impossible(fewer, generator), is_permutation(order, fewer + [added])
  claim not is_safe(order, generator)

  at = order.find(added) else 0
  prove is_permutation(order.without(at), fewer)
  safe_without(order, generator, at)
}

// If one of the list could have stayed, the list without it would be lighter.
proof fn lightest_needs_each(
  unplugged: [Appliance],
  kept: [Appliance],
  appliances: [Appliance],
  generator: Generator,
) {
  require is_permutation(kept + unplugged, appliances)
  require is_lightest(unplugged, appliances, generator)
  claim none_could_stay(unplugged, kept, generator)

  prove every at in 0..unplugged.size {
    every order: [Appliance] {
      if is_permutation(order, kept + [unplugged[at]]) { not is_safe(order, generator) }
    }
  } by {
    prove is_permutation(order + unplugged.without(at), appliances)
  }
}
