// Why leaving appliances out never makes a truck less safe. Only proofs use this module.
import ./load { reserved }
import ./preference { staying_in }
import ./safety { day_within, is_impossible, is_safe, running_load, starting_load }
import ./truck { Appliance, Generator }

// An order that has overloaded the generator can't be saved by what comes later.
pub proof fn start_is_safe(start: [Appliance], rest: [Appliance], generator: Generator) {
  require is_safe(start + rest, generator)
  claim is_safe(start, generator)
}

// Leaving one appliance out lightens just the steps after it, and the rest of the day.
pub proof fn safe_without(order: [Appliance], generator: Generator, at: Int) {
  require 0 <= at < order.size
  claim is_safe(order.without(at), generator)
    == (running_load(order) - order[at].running <= generator.continuous
      and day_within(order.without(at), generator.surge)
      and (every step in 0..at { starting_load(order, step) <= generator.surge })
      and every step in at + 1..order.size {
        starting_load(order, step) - reserved(order[at]) <= generator.surge
      })

  rest = order.without(at)

  prove every step in at + 1..order.size {
    starting_load(order, step) - reserved(order[at]) == starting_load(rest, step - 1)
  }
}

// A safe order is still safe with the others taken out, one at a time from the end.
pub proof fn staying_is_safe(order: [Appliance], generator: Generator, count: Int) {
  require is_safe(order, generator), 0 <= count <= order.size
  require every at in count..order.size { order[at].must_stay_on }
  claim is_safe(staying_in(order), generator)
  decreases count

  if count > 0 and order[count - 1].must_stay_on {
    staying_is_safe(order, generator, count - 1)
  } else if count > 0 {
    safe_without(order, generator, count - 1)
    staying_is_safe(order.without(count - 1), generator, count - 1)
  }
}

// If a truck is impossible, so is that truck with one more appliance.
pub proof fn more_never_helps(
  fewer: [Appliance],
  added: Appliance,
  more: [Appliance],
  generator: Generator,
) {
  require is_impossible(fewer, generator), is_permutation(more, fewer + [added])
  claim is_impossible(more, generator)

  prove every order: [Appliance] {
    if is_permutation(order, more) { not is_safe(order, generator) }
  } by {
    order_with_more_fails(fewer, added, order, generator)
  }
}

proof fn order_with_more_fails(
  fewer: [Appliance],
  added: Appliance,
  order: [Appliance],
  generator: Generator,
) {
  require is_impossible(fewer, generator), is_permutation(order, fewer + [added])
  claim not is_safe(order, generator)

  at = order.find(added) else 0
  prove is_permutation(order.without(at), fewer)
  safe_without(order, generator, at)
}
