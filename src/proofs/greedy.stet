// Why what's kept stays safe, and why nothing that's passed over could have stayed.
part of greedy

proof fn staying_from(order: [Appliance], at: Int) {
  require 0 <= at < order.size

  spec rest = staying_in(order[at + 1..])
  claim staying_in(order[at..]) == if order[at].must_stay_on { [order[at]] + rest } else { rest }
}

proof fn still_none_could_stay(
  unplugged: [Appliance],
  kept: [Appliance],
  added: Appliance,
  staying: [Appliance],
  generator: Generator,
) {
  claim if none_could_stay(unplugged, kept + staying, generator) {
    none_could_stay(unplugged, kept + [added] + staying, generator)
  }

  if none_could_stay(unplugged, kept + staying, generator) {
    prove every each in unplugged {
      is_impossible(kept + [added] + staying + [each], generator)
    } by {
      more_never_helps(kept + staying + [each], added, kept + [added] + staying + [each], generator)
    }
  }
}

// What's been kept, the next appliance and what must stay on after it are all in the best order.
proof fn sorted_with_staying(order: [Appliance], at: Int, kept: [Appliance]) {
  require releases_most_first(order), releases_most_first(kept), 0 <= at < order.size
  require every each in kept { order[..at].has(each) }
  claim releases_most_first(kept + ([order[at]] + staying_in(order[at + 1..])))
}
