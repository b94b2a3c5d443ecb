// What leaving an appliance out, or adding one, does to a truck.
part of unplug

// The worst marked restart sets the peak for the rest of the day. So leaving out any other
// appliance lowers that peak by just what it reserved.
proof fn day_without(plan: Plan, generator: Generator, at: Int) {
  require has_true_figures(plan, generator), releases_most_first(plan.order)
  require 0 <= at < plan.order.size
  claim if plan.order.find_where(each => each.is_marked) != at {
    day_within(plan.order.without(at), generator.surge)
      == (plan.rest_of_day.surge + reserved(plan.order[at]) >= 0)
  }

  order = plan.order
  rest = order.without(at)
  if order.find_where(each => each.is_marked) is some(worst) and worst != at {
    // The worst is still among the rest.
    prove rest[if worst < at { worst } else { worst - 1 }] == order[worst]
  }
}

// The best order is still the best with one appliance left out, since it's still sorted.
proof fn rest_needs_no_new_order(order: [Appliance], generator: Generator, at: Int) {
  require releases_most_first(order), 0 <= at < order.size
  claim is_safe(order.without(at), generator) != is_impossible(order.without(at), generator)

  sorted_order_decides(order.without(at), order.without(at), generator)
}

// If one of the list could have stayed, the list without it would be lighter.
proof fn lightest_needs_each(
  unplugged: [Appliance],
  kept: [Appliance],
  appliances: [Appliance],
  generator: Generator,
) {
  require is_permutation(kept + unplugged, appliances)
  require is_lightest(unplugged, appliances, generator), may_go(unplugged)
  claim none_could_stay(unplugged, kept, generator)

  prove every at in 0..unplugged.size {
    every order: [Appliance] {
      if is_permutation(order, kept + [unplugged[at]]) { not is_safe(order, generator) }
    }
  } by {
    prove is_permutation(order + unplugged.without(at), appliances)
    prove may_go(unplugged.without(at))
  }
}

// What must stay on is still sorted, so its order speaks for all of them.
proof fn staying_decides(order: [Appliance], listed: [Appliance], generator: Generator) {
  require releases_most_first(order), is_permutation(order, listed)
  claim is_safe(staying_in(order), generator) != is_impossible(staying_in(listed), generator)

  sorted_order_decides(staying_in(order), staying_in(listed), generator)
}

// Whatever else is unplugged, what must stay on is still among the rest.
proof fn others_cannot_help(appliances: [Appliance], generator: Generator) {
  require is_impossible(staying_in(appliances), generator)
  claim no_list_works(appliances, generator)

  prove every kept: [Appliance] {
    every list: [Appliance] {
      if is_permutation(kept + list, appliances) and may_go(list) { not is_safe(kept, generator) }
    }
  } by {
    // The split has the same appliances that must stay on, and none of them is in the list.
    permutation_filter(kept + list, appliances, each => each.must_stay_on)
    prove staying_in(kept + list) == staying_in(kept)
    if is_safe(kept, generator) { staying_is_safe(kept, generator, kept.size) }
  }
}
