// Works out how to start an appliance again later in the day, if a safe order has no room for that.
import ./load { released, reserved }
import ./safety {
  Activity, draw, hand_restart_is_covered, hand_restart_load, is_safe, restart_load, starting_load,
  starts_only,
}
import ./truck { Appliance, Generator, Load }

part proofs/restarts

// Starting `order[at]` again could exceed the surge limit, unless `order[first_off..]` is off.
pub data Warning { at: Int, over_by: Load, first_off: Int }

// A safe order has room for compressors and marked appliances to restart, so they get no warning.
pub fn warnings(order: [Appliance], generator: Generator) -> List<Warning> {
  proved require is_safe(order, generator)
  claim every each in result { is_true_warning(each, order, generator) }
  claim every at in 0..order.size {
    if could_overload(at, order, generator) {
      any each in result { each.at == at }
    }
  }

  claim every later in 0..result.size {
    every earlier in 0..later { result[earlier].at < result[later].at }
  }

  claim never panics

  // The surge spare once each step has settled. It only falls, so it can be searched by halves.
  var spare_after = List<Load>()
  var spare: Load = generator.surge
  for at, appliance in order {
    invariant spare == generator.surge - restart_load(order[..at])
    invariant spare_after.size == at
    invariant every step in 0..at {
      spare_after[step] == generator.surge - restart_load(order[..step + 1])
    }

    spare -= reserved(appliance)
    spare_after.push(spare)
  }

  var found = List<Warning>()
  for at, appliance in order {
    invariant every each in found { each.at < at and is_true_warning(each, order, generator) }

    needed = released(appliance)
    if needed > spare {
      first_off = spare_after.partition_point(left => needed <= left)
      proof room_ends_once(order, generator, at, first_off)
      found.push(Warning { at, over_by: needed - spare, first_off })
    }
  }

  found
}

spec fn could_overload(at: Int, order: [Appliance], generator: Generator) -> Bool {
  0 <= at < order.size
    and not order[at].has_compressor
    and hand_restart_load(order, order[at]) > generator.surge
}

// Whether the overload is real and exact, and the steps are enough, with none to spare.
spec fn is_true_warning(warning: Warning, order: [Appliance], generator: Generator) -> Bool {
  if not (0 <= warning.at < warning.first_off < order.size) { return false }

  appliance = order[warning.at]
  could_overload(warning.at, order, generator)
    and not appliance.is_marked
    and warning.over_by == hand_restart_load(order, appliance) - generator.surge
    and hand_restart_load(order[..warning.first_off], appliance) <= generator.surge
    and every left_on in warning.first_off + 1..=order.size {
      hand_restart_load(order[..left_on], appliance) > generator.surge
    }
}

// The harm that the warnings are meant to rule out. The owner switches off any steps that are shown
// for an appliance, and starts it again. Whatever each thermostat does, the generator isn't
// overloaded. What's left on is the start of the order, so `safe_order_never_overloads` covers
// putting the steps back.
pub proof fn heeded_restart_never_overloads(
  order: [Appliance],
  generator: Generator,
  activities: [Activity],
  by_hand: Int,
) {
  require is_safe(order, generator), 0 <= by_hand < order.size
  require starts_only(by_hand, order, activities)

  spec shown = warnings(order, generator).first_where(each => each.at == by_hand)
  claim if activities.size == (shown?.first_off else order.size) {
    by_hand < activities.size and draw(order[..activities.size], activities) <= generator.surge
  }

  on = order[..activities.size]
  if not order[by_hand].has_compressor and by_hand < on.size {
    hand_restart_is_covered(on, activities, by_hand)
  }
}
