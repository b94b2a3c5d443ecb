// Why trying every choice of bits tries every way to split the truck.
part of search

spec fn is_numbered(listed: [Candidate]) -> Bool {
  listed.size <= max_appliances and every at, each in listed { each.bit == listed.size - 1 - at }
}

spec fn appliances_of(candidates: [Candidate]) -> [Appliance] {
  candidates.map(each => each.appliance)
}

spec fn has_bit(choice: Int, bit: Bit) -> Bool { ((choice >> bit) & 1) == 1 }

spec fn kept_by(candidates: [Candidate], choice: Int) -> [Appliance] {
  appliances_of(candidates.filter(each => not has_bit(choice, each.bit)))
}

spec fn unplugged_by(candidates: [Candidate], choice: Int) -> [Appliance] {
  appliances_of(candidates.filter(each => has_bit(choice, each.bit)))
}

spec fn is_sorted(order: [Candidate]) -> Bool { releases_most_first(appliances_of(order)) }

// Whether `best` is at least as good as `choice`, or that leaves too much plugged in, or unplugs
// what must stay on.
spec fn beats(order: [Candidate], best: Int, choice: Int, generator: Generator) -> Bool {
  ours = unplugged_by(order, best)
  other = unplugged_by(order, choice)
  not is_safe(kept_by(order, choice), generator)
    or not may_go(other)
    or is_lighter(ours, other)
    or (not is_lighter(other, ours) and best <= choice)
}

spec fn beats_all(order: [Candidate], best: Int, generator: Generator) -> Bool {
  every choice in 0..1 << order.size { beats(order, best, choice, generator) }
}

proof fn lowest_bits_are_set(count: Int, bit: Bit) {
  require bit < count <= max_appliances
  claim has_bit((1 << count) - 1, bit)
}

proof fn adding_top_bit(rest: Int, top: Bit, bit: Bit) {
  require 0 <= rest < 1 << top, bit <= top
  claim has_bit((1 << top) + rest, bit) == (bit == top or has_bit(rest, bit))
  claim not has_bit(rest, top)
}

// A choice neither loses nor repeats an appliance.
proof fn choice_splits(candidates: [Candidate], choice: Int) {
  claim is_permutation(
    kept_by(candidates, choice) + unplugged_by(candidates, choice),
    appliances_of(candidates),
  )

  permutation_partition(
    candidates,
    each => not has_bit(choice, each.bit),
    each => has_bit(choice, each.bit),
  )
}

proof fn order_is_ignored(a: [Candidate], b: [Candidate], choice: Int) {
  require is_permutation(a, b)
  claim is_permutation(kept_by(a, choice), kept_by(b, choice))
  claim is_permutation(unplugged_by(a, choice), unplugged_by(b, choice))
}

proof fn kept_is_sorted(order: [Candidate], choice: Int) {
  require is_sorted(order)
  claim releases_most_first(kept_by(order, choice))
}

// The choice that unplugs the appliances in `list`.
spec fn choice_for(listed: [Candidate], list: [Appliance]) -> Int {
  claim 0 <= result < 1 << listed.size

  first = listed.first() else return 0
  at = list.find(first.appliance) else return choice_for(listed[1..], list)
  (1 << (listed.size - 1)) + choice_for(listed[1..], list.without(at))
}

// The first appliance settles the top bit, and the rest settle the bits below it.
proof fn every_list_has_a_choice(listed: [Candidate], kept: [Appliance], list: [Appliance]) {
  require is_numbered(listed), is_permutation(kept + list, appliances_of(listed))
  claim is_permutation(unplugged_by(listed, choice_for(listed, list)), list)
  decreases listed.size

  if listed.first() is some(first) {
    rest = listed[1..]
    prove listed == [first] + rest
    prove appliances_of(listed) == [first.appliance] + appliances_of(rest)
    prove is_numbered(rest)
    if list.find(first.appliance) is some(at) {
      lower = choice_for(rest, list.without(at))
      choice = (1 << first.bit) + lower
      prove choice == choice_for(listed, list)
      every_list_has_a_choice(rest, kept, list.without(at))
      adding_top_bit(lower, first.bit, first.bit)
      prove every each in rest { has_bit(choice, each.bit) == has_bit(lower, each.bit) } by {
        adding_top_bit(lower, first.bit, each.bit)
      }

      filter_same(rest, each => has_bit(choice, each.bit), each => has_bit(lower, each.bit))
      prove unplugged_by(listed, choice) == [first.appliance] + unplugged_by(rest, lower)
    } else {
      prove kept.has(first.appliance)
      at = kept.find(first.appliance) else 0
      every_list_has_a_choice(rest, kept.without(at), list)
      adding_top_bit(choice_for(rest, list), first.bit, first.bit)
      prove unplugged_by(listed, choice_for(rest, list))
        == unplugged_by(rest, choice_for(rest, list))
    }
  }
}

// Any way to make the truck work is among the choices that were tried.
proof fn was_tried(
  listed: [Candidate],
  order: [Candidate],
  kept: [Appliance],
  list: [Appliance],
  generator: Generator,
) {
  require is_numbered(listed), is_permutation(order, listed), is_sorted(order)
  require is_permutation(kept + list, appliances_of(listed)), is_safe(kept, generator)
  claim is_permutation(unplugged_by(order, choice_for(listed, list)), list)
  claim is_safe(kept_by(order, choice_for(listed, list)), generator)

  choice = choice_for(listed, list)
  every_list_has_a_choice(listed, kept, list)
  choice_splits(listed, choice)
  order_is_ignored(order, listed, choice)
  kept_is_sorted(order, choice)
  prove is_permutation(kept_by(order, choice), kept)
  sorted_order_decides(kept_by(order, choice), kept, generator)
}

proof fn best_is_lightest(
  listed: [Candidate],
  order: [Candidate],
  best: Int,
  generator: Generator,
) {
  require is_numbered(listed), is_permutation(order, listed), is_sorted(order)
  require beats_all(order, best, generator)
  claim is_lightest(unplugged_by(order, best), appliances_of(listed), generator)

  prove every kept: [Appliance] {
    every other: [Appliance] {
      if is_permutation(kept + other, appliances_of(listed))
          and may_go(other)
          and is_safe(kept, generator) {
        not is_lighter(other, unplugged_by(order, best))
      }
    }
  } by {
    was_tried(listed, order, kept, other, generator)
    prove beats(order, best, choice_for(listed, other), generator)
  }
}

// Unplugging just the others works. So if the lightest list has everything, nothing must stay on.
proof fn lightest_may_go(
  kept: [Appliance],
  unplugged: [Appliance],
  appliances: [Appliance],
  generator: Generator,
) {
  require is_permutation(kept + unplugged, appliances), may_go(unplugged) or kept.size == 0
  require is_lightest(unplugged, appliances, generator)
  require not is_impossible(staying_in(appliances), generator)
  claim may_go(unplugged)

  others = appliances.filter(each => not each.must_stay_on)
  prove every order: [Appliance] {
    if is_permutation(order, staying_in(appliances)) and is_safe(order, generator) {
      may_go(unplugged)
    }
  } by {
    prove is_permutation(order + others, appliances)
    prove not is_lighter(others, unplugged)
  }
}

spec fn is_cost(figures: (Int, Int, Int), order: [Candidate], choice: Int) -> Bool {
  list = unplugged_by(order, choice)
  figures.0 == list.size and figures.1 == compressors_in(list) and figures.2 == choice
}

// One turn of `rest_fits`: what's kept after it, which has to be safe if all that's kept is.
proof fn one_more(order: [Candidate], at: Int, choice: Int, generator: Generator) {
  require 0 <= at < order.size

  spec start = kept_by(order[..at], choice)
  spec next = kept_by(order[..at + 1], choice)
  claim next == if has_bit(choice, order[at].bit) { start } else { start + [order[at].appliance] }
  claim if is_safe(kept_by(order, choice), generator) { is_safe(next, generator) }

  if is_safe(kept_by(order, choice), generator) {
    start_is_safe(next, kept_by(order[at + 1..], choice), generator)
  }
}

// Where two choices first differ, from the top, it's the higher that has the bit.
proof fn lower_choice_differs_first(low: Int, high: Int, count: Int, bit: Bit) {
  require bit < count <= max_appliances, 0 <= low <= high < 1 << count
  require every above in bit + 1..count { has_bit(low, above) == has_bit(high, above) }
  claim has_bit(high, bit) or not has_bit(low, bit)

  same_top_bits(low, high, count, bit + 1)
}

proof fn same_top_bits(a: Int, b: Int, count: Int, from: Int) {
  require 0 <= from <= count <= max_appliances, 0 <= a < 1 << count, 0 <= b < 1 << count
  require every bit in from..count { has_bit(a, bit) == has_bit(b, bit) }
  claim a >> from == b >> from
  decreases count - from

  if from < count {
    same_top_bits(a, b, count, from + 1)
    prove has_bit(a, from) == has_bit(b, from)
  }
}

// If no two appliances are the same, a list has just those whose bits are set.
proof fn list_shows_bit(listed: [Candidate], order: [Candidate], choice: Int, at: Int) {
  require is_permutation(order, listed), appliances_of(listed).all_distinct(each => each)
  require 0 <= at < listed.size
  claim unplugged_by(order, choice).has(listed[at].appliance) == has_bit(choice, listed[at].bit)

  order_is_ignored(order, listed, choice)
}

proof fn lower_choice_keeps_earlier(
  listed: [Candidate],
  order: [Candidate],
  low: Int,
  high: Int,
  other: [Appliance],
) {
  require is_numbered(listed), is_permutation(order, listed), 0 <= low <= high < 1 << listed.size
  require appliances_of(listed).all_distinct(each => each)
  require is_permutation(unplugged_by(order, high), other)
  claim keeps_earlier(unplugged_by(order, low), other, appliances_of(listed))

  list = unplugged_by(order, low)
  file = appliances_of(listed)
  prove every at in 0..file.size {
    list.has(file[at]) == has_bit(low, listed[at].bit)
      and other.has(file[at]) == has_bit(high, listed[at].bit)
  } by {
    // This gives the half about the lower choice.
    list_shows_bit(listed, order, low, at)

    // The same lemma gives the other half.
    list_shows_bit(listed, order, high, at)
  }

  if file.find_where(each => list.has(each) != other.has(each)) is some(first) {
    prove every bit in listed[first].bit + 1..listed.size {
      has_bit(low, bit) == has_bit(high, bit)
    } by {
      at = listed.size - 1 - bit
      prove listed[at].bit == bit and list.has(file[at]) == other.has(file[at])
    }

    lower_choice_differs_first(low, high, listed.size, listed[first].bit)
  }
}

proof fn best_wins_ties(listed: [Candidate], order: [Candidate], best: Int, generator: Generator) {
  require is_numbered(listed), is_permutation(order, listed), is_sorted(order)
  require 0 <= best, beats_all(order, best, generator)
  claim if appliances_of(listed).all_distinct(each => each) {
    wins_ties(unplugged_by(order, best), appliances_of(listed), generator)
  }

  if appliances_of(listed).all_distinct(each => each) {
    list = unplugged_by(order, best)
    prove every kept: [Appliance] {
      every other: [Appliance] {
        if is_permutation(kept + other, appliances_of(listed))
            and may_go(other)
            and is_safe(kept, generator) {
          is_lighter(list, other) or keeps_earlier(list, other, appliances_of(listed))
        }
      }
    } by {
      choice = choice_for(listed, other)
      was_tried(listed, order, kept, other, generator)
      prove beats(order, best, choice, generator)
      if best <= choice {
        lower_choice_keeps_earlier(listed, order, best, choice, other)
      }
    }
  }
}
