// Finds each appliance that the owner could unplug, with no other, to make the rest safe.
import ./leaving_out { safe_without }
import ./load { reserved }
import ./planner { Plan, has_true_figures, measure, releases_most_first, sorted_order_decides }
import ./safety { day_within, is_impossible, is_safe }
import ./truck { Appliance, Generator }

part proofs/single_choices

// The choices are in the plan's order. `unplug.advise` has the claims about them.
pub fn find(plan: Plan, generator: Generator) -> List<Appliance> {
  proved require has_true_figures(plan, generator), releases_most_first(plan.order)

  is_enough = is_enough_to_unplug(plan, generator)
  var choices = List<Appliance>()
  for at, appliance in plan.order {
    if is_enough[at] and not appliance.must_stay_on { choices.push(appliance) }
  }

  choices
}

// Says, for each appliance in the plan's order, whether the rest are safe without it. Leaving one
// out does nothing for the steps before it, and gives what it reserved to all that comes after.
fn is_enough_to_unplug(plan: Plan, generator: Generator) -> List<Bool> {
  proved require has_true_figures(plan, generator), releases_most_first(plan.order)
  claim result.size == plan.order.size
  claim every at in 0..result.size { result[at] == is_safe(plan.order.without(at), generator) }
  claim every at in 0..result.size {
    result[at] != is_impossible(plan.order.without(at), generator)
  } by {
    rest_needs_no_new_order(plan.order, generator, at)
  }

  first_overload = plan.steps.find_where(step => step.surge < 0) else plan.steps.size
  worst_marked = plan.worst_marked()
  var is_enough = List.filled(plan.order.size, false)
  var least_after = plan.rest_of_day.surge
  for at, appliance in reverse plan.order {
    invariant every done in at..plan.order.size {
      is_enough[done] == is_safe(plan.order.without(done), generator)
    }

    invariant least_after <= plan.rest_of_day.surge
    invariant every later in at..plan.steps.size { least_after <= plan.steps[later].surge }
    invariant least_after == plan.rest_of_day.surge
      or any later in at..plan.steps.size { least_after == plan.steps[later].surge }

    proof safe_without(plan.order, generator, at)
    proof day_without(plan, generator, at)
    is_enough[at] = if at == worst_marked {
      // The rest of the day then depends on the next worst, which the plan has no figure for.
      measure(plan.order[..at] + plan.order[at + 1..], generator).is_safe()
    } else {
      at <= first_overload
        and least_after + reserved(appliance) >= 0
        and plan.rest_of_day.continuous + appliance.running >= 0
    }

    least_after = min(least_after, plan.steps[at].surge)
  }

  is_enough
}
