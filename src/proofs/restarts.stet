// Why a search by halves finds the fewest steps to switch off.
part of restarts

// The load only grows along the order, so there's just one step at which a restart stops fitting.
// It comes after the appliance's own step, since it had room to start there.
proof fn room_ends_once(order: [Appliance], generator: Generator, at: Int, first_off: Int) {
  require is_safe(order, generator), could_overload(at, order, generator)
  require 0 <= first_off <= order.size
  require first_off == order.size
    or hand_restart_load(order[..first_off + 1], order[at]) > generator.surge
  claim at < first_off
  claim every left_on in first_off + 1..=order.size {
    hand_restart_load(order[..left_on], order[at]) > generator.surge
  }

  // With all the later steps off, a restart is just like the appliance's own step.
  prove hand_restart_load(order[..at + 1], order[at]) == starting_load(order, at)
}
