// What appliances take from the generator, the room that they leave, and when more will fit in it.
import ./safety { day_within, is_safe, restart_load, running_load, starting_load, surges_within }
import ./truck { Appliance, Generator, Load, Watts }

part proofs/load

// How far the load is below each of the generator's limits. It's negative for an overload.
pub data Spare { continuous: Load, surge: Load }

pub fn Spare.is_enough(self) -> Bool { @continuous >= 0 and @surge >= 0 }

// The most that an appliance can draw once it's on. A compressor may restart at any moment, so its
// starting watts are never free for anything else.
pub fn reserved(appliance: Appliance) -> Watts {
  if appliance.has_compressor { appliance.starting } else { appliance.running }
}

// The watts that an appliance needs to start, and then gives back for good.
pub fn released(appliance: Appliance) -> Watts { appliance.starting - reserved(appliance) }

// The watts that a marked appliance adds to the load whenever it's started again.
fn added_by_hand(appliance: Appliance) -> Watts {
  if appliance.is_marked { released(appliance) } else { 0 }
}

// What some appliances take from the generator, if they're switched on in turn. `surge` is their
// highest load, at a step or at a marked restart.
pub data Need { running: Load = 0, reserved: Load = 0, surge: Load = 0 }

pub inline fn Need.of(appliance: Appliance) -> Need {
  Need { running: appliance.running, reserved: reserved(appliance), surge: appliance.starting }
}

// The need if `first` goes on before all of them.
pub fn Need.with_first(self, first: Appliance) -> Need {
  Need {
    running: @running + first.running,
    reserved: @reserved + reserved(first),
    surge: max(
      Load(first.starting),
      max(@surge, @reserved + added_by_hand(first)) + reserved(first),
    ),
  }
}

// The last bound shows that a need is far too small to overflow a Load.
pub spec fn is_need(need: Need, order: [Appliance]) -> Bool {
  need.running == running_load(order)
    and need.reserved == restart_load(order)
    and surges_within(order, need.surge)
    and not surges_within(order, need.surge - 1)
    and 0 <= need.running <= need.reserved <= need.surge <= order.size * Int.max_value()
}

// What's left once some appliances are on, and have settled. The search uses a Room millions of
// times, so the methods are inline, which lets the compiler drop their overflow guards there.
pub data Room {
  spare: Spare,         // allows for all their compressors restarting
  most_by_hand: Watts,  // what the worst of their marked restarts takes from that
}

// The room with nothing on.
pub inline fn Room.new(generator: Generator) -> Room {
  spare = Spare { continuous: generator.continuous, surge: generator.surge }
  Room { spare, most_by_hand: 0 }
}

pub inline fn Room.switch_on(edit self, appliance: Appliance) {
  @spare.continuous -= appliance.running
  @spare.surge -= reserved(appliance)
  if appliance.is_marked { @most_by_hand = max(@most_by_hand, released(appliance)) }
}

pub inline fn Room.while_starting(self, next: Appliance) -> Spare {
  Spare { continuous: @spare.continuous - next.running, surge: @spare.surge - next.starting }
}

pub inline fn Room.rest_of_day(self) -> Spare {
  Spare { ..@spare, surge: @spare.surge - @most_by_hand }
}

// More appliances fit if they can run, can start, and leave room for those that are already on to
// be restarted by hand.
pub inline fn Room.fits(self, need: Need) -> Bool {
  need.running <= @spare.continuous
    and need.surge <= @spare.surge
    and @most_by_hand <= @spare.surge - need.reserved
}

pub spec fn is_room_after(room: Room, on: [Appliance], generator: Generator) -> Bool {
  room.spare.continuous == generator.continuous - running_load(on)
    and room.spare.surge == generator.surge - restart_load(on)
    and is_most_by_hand(room.most_by_hand, on)
}

// Whether `watts` is the most that restarting one of the marked appliances adds, or 0 if there's
// none.
spec fn is_most_by_hand(watts: Int, on: [Appliance]) -> Bool {
  (every each in on { added_by_hand(each) <= watts })
    and (watts == 0 or any each in on { added_by_hand(each) == watts })
}
