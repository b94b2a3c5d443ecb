// Works out what the owner can unplug to make an overloaded truck safe.
import ./greedy
import ./leaving_out { staying_is_safe }
import ./load { Spare }
import ./planner {
  Plan, has_true_figures, is_best_spare, loads_fit, measure, releases_most_first,
  sorted_order_decides, sorted_spare_is_best,
}
import ./preference { is_lightest, may_go, none_could_stay, staying_in, wins_ties }
import ./safety { is_impossible, is_safe }
import ./search
import ./single_choices
import ./truck { Appliance, Generator, Split }

part proofs/unplug

// Unplug any one of these appliances, or all of them. There's no list if what must stay on is too
// much by itself. `staying_spare` is then its least spare in its best order, with nothing else on.
pub type Advice = any_one(List<Appliance>) | all(Split) | no_list(staying_spare: Spare)

// `listed` has the plan's appliances in the file's order.
pub fn advise(plan: Plan, listed: [Appliance], generator: Generator) -> Advice {
  proved require has_true_figures(plan, generator), releases_most_first(plan.order)
  proved require is_permutation(plan.order, listed)
  claim never panics

  // The owner is never told to unplug what must stay on.
  claim if result is :any_one(choices) { may_go(choices) }
  claim if result is :all(split) { may_go(split.unplugged) }

  // There's no list exactly when what must stay on has no safe order. Then no list would work.
  claim (result is :no_list(_)) == is_impossible(staying_in(listed), generator)
  claim if result is :no_list(_) { no_list_works(listed, generator) }

  // It's then over at least one limit, by exactly the figures given.
  claim if result is :no_list(spare) {
    not spare.is_enough() and is_best_spare(spare, staying_in(listed), generator)
  }

  // Those are far too small to overflow a Load when they're printed.
  claim if result is :no_list(spare) {
    min(spare.continuous, spare.surge) >= -listed.size * Int.max_value()
  }

  // Otherwise, "Unplugging just one isn't enough" is said exactly when it's true of every order.
  claim (result is :all(_))
    == (result is not :no_list(_) and every at in 0..plan.order.size {
      plan.order[at].must_stay_on or is_impossible(plan.order.without(at), generator)
    })

  // Each choice is enough, and each of the others that's enough is a choice.
  claim if result is :any_one(choices) {
    every choice in choices {
      any at in 0..plan.order.size {
        plan.order[at] == choice and not is_impossible(plan.order.without(at), generator)
      }
    }
  }

  claim if result is :any_one(choices) {
    every at in 0..plan.order.size {
      plan.order[at].must_stay_on
        or choices.has(plan.order[at])
        or is_impossible(plan.order.without(at), generator)
    }
  }

  // Unplugging them all is enough, and no one of them could have stayed.
  claim if result is :all(split) {
    is_permutation(split.kept + split.unplugged, plan.order) and is_safe(split.kept, generator)
  }

  claim if result is :all(split) { none_could_stay(split.unplugged, split.kept, generator) }

  // With up to 20 appliances, the owner never unplugs more of them, or more compressors, than
  // needed.
  claim if result is :all(split) and plan.order.size <= 20 {
    is_lightest(split.unplugged, plan.order, generator)
  }

  // A tie keeps what comes earlier in the file, where no two appliances have the same name.
  claim if result is :all(split) and listed.size <= 20 and listed.all_distinct(each => each) {
    wins_ties(split.unplugged, listed, generator)
  }

  staying = measure(plan.order.filter(each => each.must_stay_on), generator)
  proof staying_decides(plan.order, listed, generator)
  if not staying.is_safe() {
    proof others_cannot_help(listed, generator)
    proof sorted_spare_is_best(staying, staying_in(listed), generator)
    proof loads_fit(staying, generator)
    return :no_list(staying.least)
  }

  choices = single_choices.find(plan, generator)
  if not choices.is_empty() { return :any_one(choices) }
  if listed.size > search.max_appliances {
    return :all(greedy.keep_what_fits(plan.order, generator))
  }

  split = search.unplug_fewest(listed, generator)
  proof lightest_needs_each(split.unplugged, split.kept, listed, generator)
  :all(split)
}

spec fn no_list_works(appliances: [Appliance], generator: Generator) -> Bool {
  every kept: [Appliance] {
    every list: [Appliance] {
      if is_permutation(kept + list, appliances) and may_go(list) { not is_safe(kept, generator) }
    }
  }
}
