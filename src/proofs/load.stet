// Why a Room and a Need are enough to tell whether an order is safe.
part of load

// Whatever goes first adds what it reserves to every later moment.
proof fn surges_after(start: [Appliance], rest: [Appliance], limit: Int) {
  claim surges_within(start + rest, limit)
    == ((every step in 0..start.size { starting_load(start, step) <= limit })
      and day_within(start, limit - restart_load(rest))
      and surges_within(rest, limit - restart_load(start)))

  prove every step in 0..start.size {
    starting_load(start + rest, step) == starting_load(start, step)
  }
}

pub proof fn need_grows(need: Need, first: Appliance, rest: [Appliance]) {
  require is_need(need, rest), rest.size < 1 << 56
  claim is_need(need.with_first(first), [first] + rest)
}

// A safe order stays safe with `rest` after it exactly when their need fits in its room.
pub proof fn need_fits(
  start: [Appliance],
  room: Room,
  rest: [Appliance],
  need: Need,
  generator: Generator,
) {
  require is_safe(start, generator), is_room_after(room, start, generator), is_need(need, rest)
  claim is_safe(start + rest, generator) == room.fits(need)

  surges_after(start, rest, generator.surge)
}
