// Why what's kept stays safe, and why nothing that's passed over could have stayed.
part of greedy

proof fn staying_from(order: [Appliance], at: Int) {
  require 0 <= at < order.size

  spec rest = staying_in(order[at + 1..])
  claim staying_in(order[at..]) == if order[at].must_stay_on { [order[at]] + rest } else { rest }
}

// The last bound shows that a need is far too small to overflow a Load.
spec fn is_need(need: Need, order: [Appliance]) -> Bool {
  need.running == running_load(order)
    and need.reserved == restart_load(order)
    and surges_within(order, need.surge)
    and not surges_within(order, need.surge - 1)
    and 0 <= need.running <= need.reserved <= need.surge <= order.size * Int.max_value()
}

// Whatever goes first adds what it reserves to every later moment.
proof fn surges_after(start: [Appliance], rest: [Appliance], limit: Int) {
  claim surges_within(start + rest, limit)
    == ((every step in 0..start.size { starting_load(start, step) <= limit })
      and day_within(start, limit - restart_load(rest))
      and surges_within(rest, limit - restart_load(start)))

  prove every step in 0..start.size {
    starting_load(start + rest, step) == starting_load(start, step)
  }
}

proof fn need_grows(need: Need, first: Appliance, rest: [Appliance]) {
  require is_need(need, rest), rest.size < 1 << 56
  claim is_need(need.with_first(first), [first] + rest)
}

// The rest fit after `start` if they can run, can start, and leave room for its marked restarts.
proof fn need_fits(
  start: [Appliance],
  rest: [Appliance],
  need: Need,
  most_by_hand: Int,
  generator: Generator,
) {
  require is_safe(start, generator), is_most_by_hand(most_by_hand, start), is_need(need, rest)
  claim is_safe(start + rest, generator)
    == (running_load(start) + need.running <= generator.continuous
      and restart_load(start) + need.surge <= generator.surge
      and restart_load(start) + need.reserved + most_by_hand <= generator.surge)

  surges_after(start, rest, generator.surge)
}

proof fn still_none_could_stay(
  unplugged: [Appliance],
  kept: [Appliance],
  added: Appliance,
  staying: [Appliance],
  generator: Generator,
) {
  claim if none_could_stay(unplugged, kept + staying, generator) {
    none_could_stay(unplugged, kept + [added] + staying, generator)
  }

  if none_could_stay(unplugged, kept + staying, generator) {
    prove every each in unplugged {
      is_impossible(kept + [added] + staying + [each], generator)
    } by {
      more_never_helps(kept + staying + [each], added, kept + [added] + staying + [each], generator)
    }
  }
}

// What's been kept, the next appliance and what must stay on after it are all in the best order.
proof fn sorted_with_staying(order: [Appliance], at: Int, kept: [Appliance]) {
  require releases_most_first(order), releases_most_first(kept), 0 <= at < order.size
  require every each in kept { order[..at].has(each) }
  claim releases_most_first(kept + ([order[at]] + staying_in(order[at + 1..])))
}
