// Why no order has a lower peak than the one that releases the most first.
part of planner

pub spec fn releases_most_first(order: [Appliance]) -> Bool {
  every later in 0..order.size {
    every earlier in 0..later { released(order[earlier]) >= released(order[later]) }
  }
}

// The watts reserved by those appliances that release at least `amount`. It's the same in any
// order.
spec fn reserved_by_group(order: [Appliance], amount: Int) -> Int {
  order.sum(each => if released(each) >= amount { reserved(each) } else { 0 })
}

// In any order, one of the group goes last. It starts on top of what the whole group reserves.
proof fn last_of_group_peaks(order: [Appliance], amount: Int, limit: Int, count: Int) {
  require surges_within(order, limit), 0 <= count <= order.size
  require any each in order[..count] { released(each) >= amount }
  claim reserved_by_group(order[..count], amount) + amount <= limit
  decreases count

  if released(order[count - 1]) >= amount {
    // This is the last of the group, and the others are among those that are already on.
    prove reserved_by_group(order[..count - 1], amount) <= restart_load(order[..count - 1])
  } else {
    last_of_group_peaks(order, amount, limit, count - 1)
  }
}

// In the sorted order, only members of its own group come before an appliance, so it peaks no
// higher than the last of that group does in any other order.
proof fn sorted_order_is_best(sorted: [Appliance], other: [Appliance], limit: Int) {
  require releases_most_first(sorted), is_permutation(sorted, other), surges_within(other, limit)
  claim surges_within(sorted, limit)

  // The rest of the day is the same in any order, marked restarts included.
  prove day_within(sorted, limit)
  prove every step in 0..sorted.size { starting_load(sorted, step) <= limit } by {
    amount = released(sorted[step])
    last_of_group_peaks(other, amount, limit, other.size)

    // The group reserves the same watts in both orders.
    prove reserved_by_group(sorted, amount) == reserved_by_group(other, amount)
    prove restart_load(sorted[..step + 1]) == reserved_by_group(sorted[..step + 1], amount)

    // Ties later in the order can only add to the group.
    prove reserved_by_group(sorted[..step + 1], amount) <= reserved_by_group(sorted, amount)
  }
}

// So the sorted order speaks for all of them.
pub proof fn sorted_order_decides(
  sorted: [Appliance],
  appliances: [Appliance],
  generator: Generator,
) {
  require releases_most_first(sorted), is_permutation(sorted, appliances)
  claim is_safe(sorted, generator) != is_impossible(appliances, generator)

  prove every other: [Appliance] {
    if is_permutation(other, appliances) and is_safe(other, generator) {
      is_safe(sorted, generator)
    }
  } by {
    sorted_order_is_best(sorted, other, generator.surge)
  }
}

// Its figures speak for all of them too.
pub proof fn sorted_spare_is_best(plan: Plan, appliances: [Appliance], generator: Generator) {
  require has_true_figures(plan, generator)
  require releases_most_first(plan.order), is_permutation(plan.order, appliances)
  claim is_best_spare(plan.least, appliances, generator)

  lower = generator.surge - plan.least.surge - 1
  prove every other: [Appliance] {
    if is_permutation(other, appliances) and surges_within(other, lower) {
      surges_within(plan.order, lower)
    }
  } by {
    sorted_order_is_best(plan.order, other, lower)
  }
}

// With nothing marked, the last step peaks at least as high as the rest of the day. So an overload
// is at its worst at one of the steps, or at a marked restart.
pub proof fn least_is_at_a_start(plan: Plan, generator: Generator) {
  require has_true_figures(plan, generator)
  claim if plan.least.surge < 0 {
    (any step in plan.steps { step.surge == plan.least.surge })
      or any each in plan.order { each.is_marked }
  }
}

// The loads that a refusal prints are far too small to overflow a Load.
pub proof fn loads_fit(plan: Plan, generator: Generator) {
  require has_true_figures(plan, generator)
  claim generator.continuous - plan.least.continuous <= plan.order.size * Int.max_value()
  claim generator.surge - plan.least.surge <= plan.order.size * Int.max_value()

  prove every step in 0..plan.order.size {
    restart_load(plan.order[..step]) <= step * Int.max_value()
  }

  prove restart_load(plan.order) <= plan.order.size * Int.max_value()
  prove every at in 0..plan.order.size {
    if plan.order[at].is_marked {
      hand_restart_load(plan.order, plan.order[at]) <= plan.order.size * Int.max_value()
    }
  } by {
    reserves_at_most(plan.order[at + 1..])
  }
}

proof fn reserves_at_most(on: [Appliance]) { claim restart_load(on) <= on.size * Int.max_value() }

// Appliances that are picked from the sorted order in turn are sorted too.
pub proof fn still_sorted(order: [Appliance], at: Int, picked: [Appliance]) {
  require releases_most_first(order), releases_most_first(picked), 0 <= at < order.size
  require every each in picked { order[..at].has(each) }
  claim releases_most_first(picked + [order[at]])
}

// Whether appliances that release the same are in the file's order.
pub spec fn keeps_file_order(order: [Appliance], file: [Appliance]) -> Bool {
  keeps_ties(order, file, (a, b) => released(a) > released(b))
}

spec fn none_staying(appliances: [Appliance]) -> [Appliance] {
  appliances.map(each => Appliance { ..each, must_stay_on: false })
}

// Whether `sources` has each step's place in the file, and those that tie haven't changed places.
spec fn is_stable_move(order: [Appliance], file: [Appliance], sources: [Int]) -> Bool {
  is_gathered(order, file, sources) and every later in 0..order.size {
    every earlier in 0..later {
      sources[earlier] < sources[later] or released(order[earlier]) != released(order[later])
    }
  }
}

// Only one order is sorted and keeps ties as they were, and neither test looks at what must stay
// on.
proof fn same_order(order: [Appliance], other: [Appliance], file: [Appliance]) {
  require releases_most_first(order), keeps_file_order(order, file)
  require releases_most_first(other), keeps_file_order(other, none_staying(file))
  claim other == none_staying(order)

  prove any sources: [Int] { is_stable_move(order, file, sources) }
  prove every sources: [Int] {
    if is_stable_move(order, file, sources) {
      keeps_file_order(none_staying(order), none_staying(file))
    }
  } by {
    keeps_ties_by_indexes(
      none_staying(order),
      none_staying(file),
      sources,
      (a, b) => released(a) > released(b),
    )
  }

  stable_sorts_agree(
    other,
    none_staying(order),
    none_staying(file),
    (a, b) => released(a) > released(b),
  )
}

proof fn same_peaks(order: [Appliance], limit: Int) {
  claim day_within(none_staying(order), limit) == day_within(order, limit)
  claim surges_within(none_staying(order), limit) == surges_within(order, limit)
}

proof fn same_figures(plan: Plan, other: Plan, generator: Generator) {
  require has_true_figures(plan, generator), has_true_figures(other, generator)
  require other.order == none_staying(plan.order)
  claim other.steps == plan.steps
  claim other.rest_of_day == plan.rest_of_day and other.least == plan.least

  // The other plan stays within this one's peak.
  same_peaks(plan.order, generator.surge - plan.least.surge)

  // This plan stays within the other's peak too, so the two peaks are equal.
  same_peaks(plan.order, generator.surge - other.least.surge)
}
