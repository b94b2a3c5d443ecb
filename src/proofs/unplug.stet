// What leaving an appliance out, or adding one, does to a truck.
part of unplug

// The worst marked restart sets the peak for the rest of the day. So leaving out any other
// appliance lowers that peak by just what it reserved.
proof fn day_without(plan: Plan, generator: Generator, at: Int) {
  require has_true_figures(plan, generator), releases_most_first(plan.order)
  require 0 <= at < plan.order.size
  claim if plan.order.find_where(each => each.is_marked) != at {
    day_within(plan.order.without(at), generator.surge)
      == (plan.rest_of_day.surge + reserved(plan.order[at]) >= 0)
  }

  order = plan.order
  rest = order.without(at)
  if order.find_where(each => each.is_marked) is some(worst) and worst != at {
    // The worst is still among the rest.
    prove rest[if worst < at { worst } else { worst - 1 }] == order[worst]
  }
}

// The best order is still the best with one appliance left out, since it's still sorted.
proof fn rest_needs_no_new_order(order: [Appliance], generator: Generator, at: Int) {
  require releases_most_first(order), 0 <= at < order.size
  claim is_safe(order.without(at), generator) != is_impossible(order.without(at), generator)

  sorted_order_decides(order.without(at), order.without(at), generator)
}

// If one of the list could have stayed, the list without it would be lighter.
proof fn lightest_needs_each(
  unplugged: [Appliance],
  kept: [Appliance],
  appliances: [Appliance],
  generator: Generator,
) {
  require is_permutation(kept + unplugged, appliances)
  require is_lightest(unplugged, appliances, generator), may_go(unplugged)
  claim none_could_stay(unplugged, kept, generator)

  prove every at in 0..unplugged.size {
    every order: [Appliance] {
      if is_permutation(order, kept + [unplugged[at]]) { not is_safe(order, generator) }
    }
  } by {
    prove is_permutation(order + unplugged.without(at), appliances)
    prove may_go(unplugged.without(at))
  }
}

// What must stay on is still sorted, so its order speaks for all of them.
proof fn staying_decides(order: [Appliance], listed: [Appliance], generator: Generator) {
  require releases_most_first(order), is_permutation(order, listed)
  claim is_safe(staying_in(order), generator) != is_impossible(staying_in(listed), generator)

  sorted_order_decides(staying_in(order), staying_in(listed), generator)
}

// Whatever else is unplugged, what must stay on is still among the rest.
proof fn others_cannot_help(appliances: [Appliance], generator: Generator) {
  require is_impossible(staying_in(appliances), generator)
  claim no_list_works(appliances, generator)

  prove every kept: [Appliance] {
    every list: [Appliance] {
      if is_permutation(kept + list, appliances) and may_go(list) { not is_safe(kept, generator) }
    }
  } by {
    // The split has the same appliances that must stay on, and none of them is in the list.
    permutation_filter(kept + list, appliances, each => each.must_stay_on)
    prove staying_in(kept + list) == staying_in(kept)
    if is_safe(kept, generator) { staying_is_safe(kept, generator, kept.size) }
  }
}

proof fn staying_from(order: [Appliance], at: Int) {
  require 0 <= at < order.size

  spec rest = staying_in(order[at + 1..])
  claim staying_in(order[at..]) == if order[at].must_stay_on { [order[at]] + rest } else { rest }
}

// The last bound shows that a need is far too small to overflow a Load.
spec fn is_need(need: Need, order: [Appliance]) -> Bool {
  need.running == running_load(order)
    and need.reserved == restart_load(order)
    and surges_within(order, need.surge)
    and not surges_within(order, need.surge - 1)
    and 0 <= need.running <= need.reserved <= need.surge <= order.size * Int.max_value()
}

// Whatever goes first adds what it reserves to every later moment.
proof fn surges_after(start: [Appliance], rest: [Appliance], limit: Int) {
  claim surges_within(start + rest, limit)
    == ((every step in 0..start.size { starting_load(start, step) <= limit })
      and day_within(start, limit - restart_load(rest))
      and surges_within(rest, limit - restart_load(start)))

  prove every step in 0..start.size {
    starting_load(start + rest, step) == starting_load(start, step)
  }
}

proof fn need_grows(need: Need, first: Appliance, rest: [Appliance]) {
  require is_need(need, rest), rest.size < 1 << 56
  claim is_need(need.with_first(first), [first] + rest)
}

// The rest fit after `start` if they can run, can start, and leave room for its marked restarts.
proof fn need_fits(
  start: [Appliance],
  rest: [Appliance],
  need: Need,
  most_by_hand: Int,
  generator: Generator,
) {
  require is_safe(start, generator), is_most_by_hand(most_by_hand, start), is_need(need, rest)
  claim is_safe(start + rest, generator)
    == (running_load(start) + need.running <= generator.continuous
      and restart_load(start) + need.surge <= generator.surge
      and restart_load(start) + need.reserved + most_by_hand <= generator.surge)

  surges_after(start, rest, generator.surge)
}

proof fn still_none_could_stay(
  unplugged: [Appliance],
  kept: [Appliance],
  added: Appliance,
  staying: [Appliance],
  generator: Generator,
) {
  claim if none_could_stay(unplugged, kept + staying, generator) {
    none_could_stay(unplugged, kept + [added] + staying, generator)
  }

  if none_could_stay(unplugged, kept + staying, generator) {
    prove every each in unplugged {
      is_impossible(kept + [added] + staying + [each], generator)
    } by {
      more_never_helps(kept + staying + [each], added, kept + [added] + staying + [each], generator)
    }
  }
}

// What's been kept, the next appliance and what must stay on after it are all in the best order.
proof fn sorted_with_staying(order: [Appliance], at: Int, kept: [Appliance]) {
  require releases_most_first(order), releases_most_first(kept), 0 <= at < order.size
  require every each in kept { order[..at].has(each) }
  claim releases_most_first(kept + ([order[at]] + staying_in(order[at + 1..])))
}
