// Works out how to start an appliance again later in the day, if a safe order has no room for that.
import ./planner { released, reserved }
import ./truck { Appliance, Generator, Load }

// Starting `order[at]` again could exceed the surge limit, unless `order[first_off..]` is off.
pub data Warning { at: Int, over_by: Load, first_off: Int }

// A safe order has room for compressors and marked appliances to restart, so they get no warning.
pub fn warnings(order: [Appliance], generator: Generator) -> List<Warning> {
  // The surge spare once each step has settled. It only falls, so it can be searched by halves.
  var spare_after = List<Load>()
  var spare: Load = generator.surge
  for appliance in order {
    spare -= reserved(appliance)
    spare_after.push(spare)
  }

  var found = List<Warning>()
  for at, appliance in order {
    needed = released(appliance)
    if needed > spare {
      first_off = spare_after.partition_point(left => needed <= left)
      found.push(Warning { at, over_by: needed - spare, first_off })
    }
  }

  found
}
