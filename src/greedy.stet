// Finds a list to unplug from a truck that's too large to search, by keeping what fits in turn.
import ./leaving_out { more_never_helps, start_is_safe }
import ./load { Need, Room, is_need, is_room_after, need_fits, need_grows }
import ./planner { releases_most_first, sorted_order_decides, still_sorted }
import ./preference { may_go, none_could_stay, staying_in }
import ./safety { is_impossible, is_safe }
import ./truck { Appliance, Generator, Split }

part proofs/greedy

// Goes through the order, and keeps each appliance that still fits. There's always room left for
// what must stay on, so that fits in its turn. Another choice might unplug fewer.
pub fn keep_what_fits(order: [Appliance], generator: Generator) -> Split {
  proved require releases_most_first(order), is_safe(staying_in(order), generator)
  claim may_go(result.unplugged)
  claim is_permutation(result.kept + result.unplugged, order)
  claim is_safe(result.kept, generator)
  claim none_could_stay(result.unplugged, result.kept, generator)

  later = staying_after(order)
  var kept = List<Appliance>(), unplugged = List<Appliance>()
  var room = Room(generator)
  for at, appliance in order {
    invariant is_permutation(kept + unplugged, order[..at])
    invariant none_could_stay(unplugged, kept + staying_in(order[at..]), generator)

    // What must stay on always fits, so it needs no test of its own.
    invariant may_go(unplugged)

    // A marked appliance that's unplugged needs no room to restart.
    invariant is_room_after(room, kept, generator)

    // An appliance is only kept if it fits, so what's kept is safe all along, along with the rest
    // of what must stay on.
    invariant is_safe(kept + staying_in(order[at..]), generator)

    // What's kept is sorted. So an appliance that doesn't fit in its turn fits nowhere.
    invariant releases_most_first(kept)

    proof still_sorted(order, at, kept)
    spec staying = staying_in(order[at + 1..])
    proof staying_from(order, at)
    proof need_grows(later[at], appliance, staying)
    proof start_is_safe(kept, staying_in(order[at..]), generator)

    // It has to fit along with what must stay on after it.
    need = later[at].with_first(appliance)
    proof need_fits(kept, room, [appliance] + staying, need, generator)
    if room.fits(need) {
      proof still_none_could_stay(unplugged, kept, appliance, staying, generator)
      kept.push(appliance)
      room.switch_on(appliance)
    } else {
      proof sorted_with_staying(order, at, kept)
      proof sorted_order_decides(
        kept + ([appliance] + staying),
        kept + staying + [appliance],
        generator,
      )
      unplugged.push(appliance)
    }
  }

  Split { kept, unplugged }
}

// For each step of the order, the need of the appliances after it that must stay on.
fn staying_after(order: [Appliance]) -> List<Need> {
  claim result.size == order.size
  claim every at in 0..order.size { is_need(result[at], staying_in(order[at + 1..])) }

  var needs = List.filled(order.size, Need {}), need = Need {}
  for at, appliance in reverse order {
    // The need so far is for the end of the order, which the loop has been through.
    invariant is_need(need, staying_in(order[at..]))

    proof staying_from(order, at)
    proof need_grows(need, appliance, staying_in(order[at + 1..]))
    needs[at] = need
    if appliance.must_stay_on { need = need.with_first(appliance) }
  }

  needs
}
