// What it means for an order to be safe, in the words of SPEC.md. Only claims use this module, and
// it shares no code with the planner that it judges.
import ./truck { Appliance, Generator }

// The load of these appliances once they've all settled.
pub spec fn running_load(on: [Appliance]) -> Int { on.sum(each => each.running) }

// The load of these appliances if all their compressors restart at the same instant.
pub spec fn restart_load(on: [Appliance]) -> Int {
  on.sum(each => if each.has_compressor { each.starting } else { each.running })
}

// The load if `order[step]` starts just as all the compressors before it restart.
pub spec fn starting_load(order: [Appliance], step: Int) -> Int {
  if 0 <= step < order.size { restart_load(order[..step]) + order[step].starting } else { 0 }
}

// Whether no moment of any step, or of the rest of the day, draws more than `limit`.
pub spec fn surges_within(order: [Appliance], limit: Int) -> Bool {
  restart_load(order) <= limit
    and every step in 0..order.size { starting_load(order, step) <= limit }
}

// Whether the settled load is at most `limit` after every step, and for the rest of the day.
pub spec fn runs_within(order: [Appliance], limit: Int) -> Bool {
  running_load(order) <= limit
    and every count in 0..=order.size { running_load(order[..count]) <= limit }
}

pub spec fn is_safe(order: [Appliance], generator: Generator) -> Bool {
  runs_within(order, generator.continuous) and surges_within(order, generator.surge)
}
