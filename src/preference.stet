// Which of the lists that would make a truck work its owner would rather unplug. Only claims use
// this module, and it shares no code with the search that it judges.
import ./safety { is_impossible, is_safe }
import ./truck { Appliance, Generator }

pub spec fn staying_in(list: [Appliance]) -> [Appliance] { list.filter(each => each.must_stay_on) }

// Whether the owner may be told to unplug all of these.
pub spec fn may_go(list: [Appliance]) -> Bool {
  every each in list { not each.must_stay_on }
}

// Whether putting back any one of `unplugged` leaves no safe order.
pub spec fn none_could_stay(
  unplugged: [Appliance],
  kept: [Appliance],
  generator: Generator,
) -> Bool {
  every each in unplugged { is_impossible(kept + [each], generator) }
}

pub spec fn compressors_in(list: [Appliance]) -> Int { list.count(each => each.has_compressor) }

// Whether `list` has fewer appliances than `other`, or as many with fewer compressors.
pub spec fn is_lighter(list: [Appliance], other: [Appliance]) -> Bool {
  list.size < other.size
    or (list.size == other.size and compressors_in(list) < compressors_in(other))
}

// Whether no lighter list that may go leaves the rest safe, in any order.
pub spec fn is_lightest(
  unplugged: [Appliance],
  appliances: [Appliance],
  generator: Generator,
) -> Bool {
  every kept: [Appliance] {
    every other: [Appliance] {
      if is_permutation(kept + other, appliances) and may_go(other) and is_safe(kept, generator) {
        not is_lighter(other, unplugged)
      }
    }
  }
}

// Whether the first appliance in the file that only one of the lists unplugs, if any, is in
// `other`.
pub spec fn keeps_earlier(list: [Appliance], other: [Appliance], file: [Appliance]) -> Bool {
  at = file.find_where(each => list.has(each) != other.has(each)) else return true
  other.has(file[at])
}

// Whether `unplugged` wins each tie with a list that may go and leaves the rest safe, in any order.
pub spec fn wins_ties(unplugged: [Appliance], file: [Appliance], generator: Generator) -> Bool {
  every kept: [Appliance] {
    every other: [Appliance] {
      if is_permutation(kept + other, file) and may_go(other) and is_safe(kept, generator) {
        is_lighter(unplugged, other) or keeps_earlier(unplugged, other, file)
      }
    }
  }
}
