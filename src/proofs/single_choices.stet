// Why the whole truck's plan shows whether the rest are safe without one appliance.
part of single_choices

// The worst marked restart sets the peak for the rest of the day. So leaving out any other
// appliance lowers that peak by just what it reserved.
proof fn day_without(plan: Plan, generator: Generator, at: Int) {
  require has_true_figures(plan, generator), releases_most_first(plan.order)
  require 0 <= at < plan.order.size
  claim if plan.order.find_where(each => each.is_marked) != at {
    day_within(plan.order.without(at), generator.surge)
      == (plan.rest_of_day.surge + reserved(plan.order[at]) >= 0)
  }

  order = plan.order
  rest = order.without(at)
  if order.find_where(each => each.is_marked) is some(worst) and worst != at {
    // The worst is still among the rest.
    prove rest[if worst < at { worst } else { worst - 1 }] == order[worst]
  }
}

// The best order is still the best with one appliance left out, since it's still sorted.
proof fn rest_needs_no_new_order(order: [Appliance], generator: Generator, at: Int) {
  require releases_most_first(order), 0 <= at < order.size
  claim is_safe(order.without(at), generator) != is_impossible(order.without(at), generator)

  sorted_order_decides(order.without(at), order.without(at), generator)
}
