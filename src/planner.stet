// Chooses the order for switching appliances on, and works out the spare capacity at each step.
import ./load { Room, Spare, is_room_after, released, reserved }
import ./safety {
  day_within, hand_restart_load, is_impossible, is_safe, restart_load, running_load, starting_load,
  surges_within,
}
import ./truck { Appliance, Generator }

part proofs/planner

pub data Plan {
  order: List<Appliance>,
  steps: List<Spare>,  // one for each appliance in `order`
  rest_of_day: Spare,  // allows for the worst marked restart
  least: Spare,        // the least under each limit, at any time
}

// A step's peak is all that's reserved so far, this appliance included, plus what it releases. The
// reserved total only grows, so the appliances that release the most go first. No order changes
// the peak of a marked restart, since everything is on by then.
fn best_order(appliances: [Appliance]) -> List<Appliance> {
  claim is_permutation(result, appliances)
  claim releases_most_first(result)
  claim keeps_file_order(result, appliances)

  appliances.sorted_by(each => -released(each))
}

// Works out the spare capacity for any order, safe or not.
pub fn measure(take order: List<Appliance>, generator: Generator) -> Plan {
  claim result.order == old order
  claim has_true_figures(result, generator)

  var steps = List<Spare>()
  var room = Room(generator)
  var least_surge = room.spare.surge
  for at, appliance in order {
    invariant is_room_after(room, order[..at], generator)

    step = room.while_starting(appliance)
    steps.push(step)
    least_surge = min(least_surge, step.surge)
    room.switch_on(appliance)
  }

  rest_of_day = room.rest_of_day()
  least = Spare { ..rest_of_day, surge: min(least_surge, rest_of_day.surge) }
  Plan { order, steps, rest_of_day, least }
}

pub spec fn is_true_step(
  spare: Spare,
  order: [Appliance],
  step: Int,
  generator: Generator,
) -> Bool {
  0 <= step < order.size
    and spare.continuous == generator.continuous - running_load(order[..step + 1])
    and spare.surge == generator.surge - starting_load(order, step)
}

// Whether each figure in the plan is what's really left at the worst moment.
pub spec fn has_true_figures(plan: Plan, generator: Generator) -> Bool {
  plan.steps.size == plan.order.size
    and (every step in 0..plan.steps.size {
      is_true_step(plan.steps[step], plan.order, step, generator)
    })
    and plan.rest_of_day.continuous == generator.continuous - running_load(plan.order)
    and day_within(plan.order, generator.surge - plan.rest_of_day.surge)
    and not day_within(plan.order, generator.surge - plan.rest_of_day.surge - 1)
    and plan.least.continuous == plan.rest_of_day.continuous
    and surges_within(plan.order, generator.surge - plan.least.surge)
    and not surges_within(plan.order, generator.surge - plan.least.surge - 1)
}

// Whether some order of the appliances always leaves this much spare, and none leaves a watt more.
pub spec fn is_best_spare(spare: Spare, appliances: [Appliance], generator: Generator) -> Bool {
  peak = generator.surge - spare.surge
  spare.continuous == generator.continuous - running_load(appliances)
    and (any order: [Appliance] {
      is_permutation(order, appliances) and surges_within(order, peak)
    })
    and every order: [Appliance] {
      not (is_permutation(order, appliances) and surges_within(order, peak - 1))
    }
}

pub fn Plan.is_safe(self) -> Bool { @least.is_enough() }

// The step of the marked appliance whose restart peaks the highest, or the first of those that tie.
pub fn Plan.worst_marked(self) -> Int? {
  proved require releases_most_first(@order)
  claim (result is none) == not @order.any(each => each.is_marked)
  claim if result is some(worst) {
    0 <= worst < @order.size and @order[worst].is_marked and every at, each in @order {
      if each.is_marked {
        worst <= at and hand_restart_load(@order, each) <= hand_restart_load(@order, @order[worst])
      }
    }
  }

  @order.find_where(each => each.is_marked)
}

// Returns the best plan that there is, which may still overload the generator.
pub fn best_plan(appliances: [Appliance], generator: Generator) -> Plan {
  claim is_permutation(result.order, appliances)
  claim has_true_figures(result, generator)
  claim result.is_safe() == is_safe(result.order, generator)
  claim releases_most_first(result.order)
  claim keeps_file_order(result.order, appliances)
  claim never panics

  // A setup is never called impossible when some order would work.
  claim result.is_safe() != is_impossible(appliances, generator)

  // A refusal never overstates an overload, since no order could do with less.
  claim is_best_spare(result.least, appliances, generator)

  plan = measure(best_order(appliances), generator)
  proof sorted_order_decides(plan.order, appliances, generator)
  proof sorted_spare_is_best(plan, appliances, generator)
  plan
}

// Saying what must stay on never changes the verdict, the order or any figure.
pub proof fn staying_changes_no_plan(appliances: [Appliance], generator: Generator) {
  spec plan = best_plan(appliances, generator)
  spec without = best_plan(none_staying(appliances), generator)
  claim without.is_safe() == plan.is_safe()
  claim without.order == none_staying(plan.order)
  claim without.steps == plan.steps
  claim without.rest_of_day == plan.rest_of_day and without.least == plan.least

  same_order(plan.order, without.order, appliances)
  same_figures(plan, without, generator)
}
