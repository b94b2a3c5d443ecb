// Works out what the owner can unplug to make an overloaded truck safe.
import ./greedy
import ./leaving_out { safe_without, staying_is_safe }
import ./planner {
  Plan, Spare, has_true_figures, is_best_spare, loads_fit, measure, releases_most_first, reserved,
  sorted_order_decides, sorted_spare_is_best,
}
import ./preference { is_lightest, may_go, none_could_stay, staying_in, wins_ties }
import ./safety { day_within, is_impossible, is_safe }
import ./search
import ./truck { Appliance, Generator, Split }

part proofs/unplug

// Unplug any one of these appliances, or all of them. There's no list if what must stay on is too
// much by itself. `alone` is then the least spare in its best order, with nothing else on.
pub type Advice = any_one(List<Appliance>) | all(Split) | no_list(alone: Spare)

// `listed` has the plan's appliances in the file's order.
pub fn advise(plan: Plan, listed: [Appliance], generator: Generator) -> Advice {
  proved require has_true_figures(plan, generator), releases_most_first(plan.order)
  proved require is_permutation(plan.order, listed)
  claim never panics

  // The owner is never told to unplug what must stay on.
  claim if result is :any_one(choices) { may_go(choices) }
  claim if result is :all(split) { may_go(split.unplugged) }

  // There's no list exactly when what must stay on has no safe order. Then no list would work.
  claim (result is :no_list(_)) == is_impossible(staying_in(listed), generator)
  claim if result is :no_list(_) { no_list_works(listed, generator) }

  // It's then over at least one limit, by exactly the figures given.
  claim if result is :no_list(alone) {
    not alone.is_enough() and is_best_spare(alone, staying_in(listed), generator)
  }

  // Those are far too small to overflow a Load when they're printed.
  claim if result is :no_list(alone) {
    min(alone.continuous, alone.surge) >= -listed.size * Int.max_value()
  }

  // Otherwise, "Unplugging just one isn't enough" is said exactly when it's true of every order.
  claim (result is :all(_))
    == (result is not :no_list(_) and every at in 0..plan.order.size {
      plan.order[at].must_stay_on or is_impossible(plan.order.without(at), generator)
    })

  // Each choice is enough, and each of the others that's enough is a choice.
  claim if result is :any_one(choices) {
    every choice in choices {
      any at in 0..plan.order.size {
        plan.order[at] == choice and not is_impossible(plan.order.without(at), generator)
      }
    }
  }

  claim if result is :any_one(choices) {
    every at in 0..plan.order.size {
      plan.order[at].must_stay_on
        or choices.has(plan.order[at])
        or is_impossible(plan.order.without(at), generator)
    }
  }

  // Unplugging them all is enough, and no one of them could have stayed.
  claim if result is :all(split) {
    is_permutation(split.kept + split.unplugged, plan.order) and is_safe(split.kept, generator)
  }

  claim if result is :all(split) { none_could_stay(split.unplugged, split.kept, generator) }

  // With up to 20 appliances, the owner never unplugs more of them, or more compressors, than
  // needed.
  claim if result is :all(split) and plan.order.size <= 20 {
    is_lightest(split.unplugged, plan.order, generator)
  }

  // A tie keeps what comes earlier in the file, where no two appliances have the same name.
  claim if result is :all(split) and listed.size <= 20 and listed.all_distinct(each => each) {
    wins_ties(split.unplugged, listed, generator)
  }

  staying = measure(plan.order.filter(each => each.must_stay_on), generator)
  proof staying_decides(plan.order, listed, generator)
  if not staying.is_safe() {
    proof others_cannot_help(listed, generator)
    proof sorted_spare_is_best(staying, staying_in(listed), generator)
    proof loads_fit(staying, generator)
    return :no_list(staying.least)
  }

  is_enough = is_enough_alone(plan, generator)
  prove every at in 0..plan.order.size {
    is_enough[at] != is_impossible(plan.order.without(at), generator)
  } by {
    rest_needs_no_new_order(plan.order, generator, at)
  }

  var choices = List<Appliance>()
  for at, appliance in plan.order {
    if is_enough[at] and not appliance.must_stay_on { choices.push(appliance) }
  }

  if not choices.is_empty() { return :any_one(choices) }
  if listed.size > search.max_appliances {
    return :all(greedy.keep_what_fits(plan.order, generator))
  }

  split = search.unplug_fewest(listed, generator)
  proof lightest_needs_each(split.unplugged, split.kept, listed, generator)
  :all(split)
}

// Says, for each appliance in the plan's order, whether the rest are safe without it. Leaving one
// out does nothing for the steps before it, and gives what it reserved to all that comes after.
fn is_enough_alone(plan: Plan, generator: Generator) -> List<Bool> {
  proved require has_true_figures(plan, generator), releases_most_first(plan.order)
  claim result.size == plan.order.size
  claim every at in 0..result.size { result[at] == is_safe(plan.order.without(at), generator) }

  first_overload = plan.steps.find_where(step => step.surge < 0) else plan.steps.size
  worst_marked = plan.worst_marked()
  var is_enough = List.filled(plan.order.size, false)
  var least_after = plan.rest_of_day.surge
  for at, appliance in reverse plan.order {
    invariant every done in at..plan.order.size {
      is_enough[done] == is_safe(plan.order.without(done), generator)
    }

    invariant least_after <= plan.rest_of_day.surge
    invariant every later in at..plan.steps.size { least_after <= plan.steps[later].surge }
    invariant least_after == plan.rest_of_day.surge
      or any later in at..plan.steps.size { least_after == plan.steps[later].surge }

    proof safe_without(plan.order, generator, at)
    proof day_without(plan, generator, at)
    is_enough[at] = if at == worst_marked {
      // The rest of the day then depends on the next worst, which the plan has no figure for.
      measure(plan.order[..at] + plan.order[at + 1..], generator).is_safe()
    } else {
      at <= first_overload
        and least_after + reserved(appliance) >= 0
        and plan.rest_of_day.continuous + appliance.running >= 0
    }

    least_after = min(least_after, plan.steps[at].surge)
  }

  is_enough
}

spec fn no_list_works(appliances: [Appliance], generator: Generator) -> Bool {
  every kept: [Appliance] {
    every list: [Appliance] {
      if is_permutation(kept + list, appliances) and may_go(list) { not is_safe(kept, generator) }
    }
  }
}
