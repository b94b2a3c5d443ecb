// Finds the best list to unplug from a small truck, by trying every list.
import ./leaving_out { start_is_safe }
import ./load { Need, Room, is_room_after, need_fits, released }
import ./planner { releases_most_first, sorted_order_decides }
import ./preference {
  compressors_in, is_lighter, is_lightest, keeps_earlier, may_go, staying_in, wins_ties,
}
import ./safety { is_impossible, is_safe }
import ./truck { Appliance, Generator, Split }

part proofs/search

// The owner set this limit. Each appliance doubles the number of lists.
pub const max_appliances = 20

// A choice of what to unplug is a number, with a bit for each appliance. The first in the file has
// the highest bit, so the lower of two choices keeps the first appliance on which they differ.
type Bit = Int where 0 <= it < max_appliances
data Candidate { appliance: Appliance, bit: Bit }

fn unplugs(choice: Int, bit: Bit) -> Bool { ((choice >> bit) & 1) == 1 }

// Both lists are in the best order. `appliances` has to be in the file's order.
pub fn unplug_fewest(appliances: [Appliance], generator: Generator) -> Split {
  proved require appliances.size <= max_appliances
  proved require not is_impossible(staying_in(appliances), generator)
  claim may_go(result.unplugged)
  claim is_permutation(result.kept + result.unplugged, appliances)
  claim is_safe(result.kept, generator)
  claim is_lightest(result.unplugged, appliances, generator)
  claim if appliances.all_distinct(each => each) {
    wins_ties(result.unplugged, appliances, generator)
  }

  count = appliances.size
  listed = List.filled_by(count, at => Candidate { appliance: appliances[at], bit: count - 1 - at })
  spec numbered = listed
  order = listed.sorted_by(each => -released(each.appliance))
  best = best_choice(order, generator)

  prove appliances_of(numbered) == appliances
  proof choice_splits(order, best)
  proof best_is_lightest(numbered, order, best, generator)
  proof best_wins_ties(numbered, order, best, generator)
  proof lightest_may_go(kept_by(order, best), unplugged_by(order, best), appliances, generator)
  split_by(order, best)
}

fn split_by(order: [Candidate], choice: Int) -> Split {
  claim result.kept == kept_by(order, choice)
  claim result.unplugged == unplugged_by(order, choice)

  Split {
    kept: order.filter(each => not unplugs(choice, each.bit)).map(each => each.appliance),
    unplugged: order.filter(each => unplugs(choice, each.bit)).map(each => each.appliance),
  }
}

fn best_choice(order: [Candidate], generator: Generator) -> Int {
  proved require order.size <= max_appliances, every each in order { each.bit < order.size }
  claim 0 <= result < 1 << order.size
  claim is_safe(kept_by(order, result), generator)
  claim beats_all(order, result, generator)
  claim may_go(unplugged_by(order, result)) or kept_by(order, result).size == 0

  // Unplugging everything always works, so that's the choice to beat. If anything must stay on,
  // unplugging just the others beats it.
  everything = (1 << order.size) - 1
  prove every each in order { has_bit(everything, each.bit) } by {
    lowest_bits_are_set(order.size, each.bit)
  }

  prove kept_by(order, everything).size == 0

  var best = everything, least = cost(order, everything)
  for choice in 0..everything {
    invariant 0 <= best <= everything and is_cost(least, order, best)
    invariant is_safe(kept_by(order, best), generator)
    invariant best == everything or may_go(unplugged_by(order, best))
    invariant beats(order, best, everything, generator)
    invariant every tried in 0..choice { beats(order, best, tried, generator) }

    next = cost(order, choice)
    if next < least and rest_fits(order, choice, generator) and is_allowed(order, choice) {
      best = choice
      least = next
    }
  }

  best
}

fn is_allowed(order: [Candidate], choice: Int) -> Bool {
  claim result == may_go(unplugged_by(order, choice))

  not order.any(each => each.appliance.must_stay_on and unplugs(choice, each.bit))
}

// The owner wants the fewest appliances, then the fewest compressors, and then to keep what comes
// earlier in the file.
fn cost(order: [Candidate], choice: Int) -> (Int, Int, Int) {
  claim is_cost(result, order, choice)

  appliances = order.count(each => unplugs(choice, each.bit))
  compressors = order.count(each => unplugs(choice, each.bit) and each.appliance.has_compressor)
  (appliances, compressors, choice)
}

// Whether what the choice keeps is safe in this order. It may run a million times, so it builds no
// plan and copies no name.
fn rest_fits(order: [Candidate], choice: Int, generator: Generator) -> Bool {
  claim result == is_safe(kept_by(order, choice), generator)

  var room = Room(generator)
  for at, each in order {
    // Only the marked appliances that the choice keeps need room to restart.
    invariant is_room_after(room, kept_by(order[..at], choice), generator)

    // The loop stops at the first overload, so what's been kept so far is safe.
    invariant is_safe(kept_by(order[..at], choice), generator)

    proof one_more(order, at, choice, generator)
    if unplugs(choice, each.bit) { continue }

    need = Need.of(each.appliance)
    proof need_fits(kept_by(order[..at], choice), room, [each.appliance], need, generator)
    if not room.fits(need) { return false }
    room.switch_on(each.appliance)
  }

  true
}
