// What it means for an order to be safe, in the words of SPEC.md. Only claims use this module, and
// it shares no code with the planner that it judges.
import ./truck { Appliance, Generator }

// The load of these appliances once they've all settled.
pub spec fn running_load(on: [Appliance]) -> Int { on.sum(each => each.running) }

// The load of these appliances if all their compressors restart at the same instant.
pub spec fn restart_load(on: [Appliance]) -> Int {
  on.sum(each => if each.has_compressor { each.starting } else { each.running })
}

// The load if `order[step]` starts just as all the compressors before it restart.
pub spec fn starting_load(order: [Appliance], step: Int) -> Int {
  if 0 <= step < order.size { restart_load(order[..step]) + order[step].starting } else { 0 }
}

// The load if `appliance`, which is on and has no compressor, is started again by hand just as all
// the compressors restart.
pub spec fn hand_restart_load(on: [Appliance], appliance: Appliance) -> Int {
  restart_load(on) - appliance.running + appliance.starting
}

// Whether no moment of the rest of the day draws more than `limit`.
pub spec fn day_within(on: [Appliance], limit: Int) -> Bool {
  restart_load(on) <= limit and every each in on {
    if each.is_marked { hand_restart_load(on, each) <= limit }
  }
}

// Whether no moment of any step, or of the rest of the day, draws more than `limit`.
pub spec fn surges_within(order: [Appliance], limit: Int) -> Bool {
  day_within(order, limit) and every step in 0..order.size { starting_load(order, step) <= limit }
}

// Whether the settled load is at most `limit` after every step, and for the rest of the day.
pub spec fn runs_within(order: [Appliance], limit: Int) -> Bool {
  running_load(order) <= limit
    and every count in 0..=order.size { running_load(order[..count]) <= limit }
}

pub spec fn is_safe(order: [Appliance], generator: Generator) -> Bool {
  runs_within(order, generator.continuous) and surges_within(order, generator.surge)
}

// Whether these appliances overload the generator in whatever order they're switched on.
pub spec fn is_impossible(appliances: [Appliance], generator: Generator) -> Bool {
  every order: [Appliance] {
    not (is_permutation(order, appliances) and is_safe(order, generator))
  }
}

// What an appliance that has been switched on is doing at one instant.
pub type Activity = stopped | running | starting

// The real draw at an instant when `on[i]` is doing `activities[i]`.
pub spec fn draw(on: [Appliance], activities: [Activity]) -> Int {
  if on.size == 0 or activities.size != on.size { return 0 }

  last = on.size - 1
  draw(on[..last], activities[..last]) + match activities[last] {
    :stopped => 0
    :running => on[last].running
    :starting => on[last].starting
  }
}

// The harm that `is_safe` is meant to rule out. With any number of appliances on, whatever each
// thermostat does, and even if the newest appliance is still starting, the generator isn't
// overloaded.
pub proof fn safe_order_never_overloads(
  order: [Appliance],
  generator: Generator,
  activities: [Activity],
) {
  require is_safe(order, generator), activities.size <= order.size
  require every at in 0..activities.size {
    activities[at] != :starting or order[at].has_compressor or at == activities.size - 1
  }

  claim draw(order[..activities.size], activities) <= generator.surge
  claim if not activities.has(:starting) {
    draw(order[..activities.size], activities) <= generator.continuous
  }
}

// Whether nothing but compressors is starting, apart from `on[by_hand]`.
pub spec fn starts_only(by_hand: Int, on: [Appliance], activities: [Activity]) -> Bool {
  activities.size <= on.size and every at in 0..activities.size {
    activities[at] != :starting or on[at].has_compressor or at == by_hand
  }
}

// Nor is it overloaded when a marked appliance is started again, even partway through the order.
pub proof fn marked_restart_never_overloads(
  order: [Appliance],
  generator: Generator,
  activities: [Activity],
  by_hand: Int,
) {
  require is_safe(order, generator), starts_only(by_hand, order, activities)
  require 0 <= by_hand < activities.size, order[by_hand].is_marked
  claim draw(order[..activities.size], activities) <= generator.surge

  hand_restart_is_covered(order[..activities.size], activities, by_hand)
}

// Starting `on[by_hand]` again draws no more than `hand_restart_load`, whatever each thermostat
// does.
pub proof fn hand_restart_is_covered(on: [Appliance], activities: [Activity], by_hand: Int) {
  require activities.size == on.size, 0 <= by_hand < on.size, not on[by_hand].has_compressor
  require starts_only(by_hand, on, activities)
  claim draw(on, activities) <= hand_restart_load(on, on[by_hand])
  decreases on.size

  last = on.size - 1
  if by_hand < last {
    hand_restart_is_covered(on[..last], activities[..last], by_hand)
  }
}
