// When there's no list to unplug, and why the lightest list has nothing needless on it.
part of unplug

// If one of the list could have stayed, the list without it would be lighter.
proof fn lightest_needs_each(
  unplugged: [Appliance],
  kept: [Appliance],
  appliances: [Appliance],
  generator: Generator,
) {
  require is_permutation(kept + unplugged, appliances)
  require is_lightest(unplugged, appliances, generator), may_go(unplugged)
  claim none_could_stay(unplugged, kept, generator)

  prove every at in 0..unplugged.size {
    every order: [Appliance] {
      if is_permutation(order, kept + [unplugged[at]]) { not is_safe(order, generator) }
    }
  } by {
    prove is_permutation(order + unplugged.without(at), appliances)
    prove may_go(unplugged.without(at))
  }
}

// What must stay on is still sorted, so its order speaks for all of them.
proof fn staying_decides(order: [Appliance], listed: [Appliance], generator: Generator) {
  require releases_most_first(order), is_permutation(order, listed)
  claim is_safe(staying_in(order), generator) != is_impossible(staying_in(listed), generator)

  sorted_order_decides(staying_in(order), staying_in(listed), generator)
}

// Whatever else is unplugged, what must stay on is still among the rest.
proof fn others_cannot_help(appliances: [Appliance], generator: Generator) {
  require is_impossible(staying_in(appliances), generator)
  claim no_list_works(appliances, generator)

  prove every kept: [Appliance] {
    every list: [Appliance] {
      if is_permutation(kept + list, appliances) and may_go(list) { not is_safe(kept, generator) }
    }
  } by {
    // The split has the same appliances that must stay on, and none of them is in the list.
    permutation_filter(kept + list, appliances, each => each.must_stay_on)
    prove staying_in(kept + list) == staying_in(kept)
    if is_safe(kept, generator) { staying_is_safe(kept, generator, kept.size) }
  }
}
