// Works out all that the program should print for a small truck, from the slow model alone.
import ./model { rest_of_day_peak, restart_peak, some_order_works, step_peak }
import ./truck { Appliance, Generator, Truck }

// Leaves one space between words. The tests on fixed trucks check how the columns line up.
pub fn without_padding(output: Str) -> Text {
  output.split('\n').map(line => line.words().list().join(" ")).join("\n")
}

pub fn for_truck(truck: Truck) -> Text {
  order = model.described_order(truck.appliances)
  expect model.peak(order) == model.lowest_peak(truck.appliances)

  if order.is_empty() { return "There are no appliances to switch on.\n" }
  if some_order_works(order, truck.generator) { return safe_order(order, truck.generator) }

  "NOT SAFE in any order.\n" + overloads(order, truck.generator) + advice(order, truck)
}

fn label(appliance: Appliance) -> Text {
  appliance.name + if appliance.has_compressor { " (compressor)" } else { "" }
}

fn safe_order(order: [Appliance], generator: Generator) -> Text {
  var text = "SAFE in this order. Let each appliance settle before you switch on the next.\n\n"
  text += "Step Switch on Continuous spare Surge spare\n"
  for at, appliance in order {
    continuous = generator.continuous - order[..at + 1].sum(each => each.running)
    text += "{at + 1} {label(appliance)} {continuous} W {generator.surge - step_peak(order, at)} W\n"
  }

  all_day = generator.continuous - order.sum(each => each.running)
  text += "Rest of the day {all_day} W {generator.surge - rest_of_day_peak(order)} W\n"
  text += "\nSurge spare is what's left if all the compressors that are on restart at once.\n"
  if order.any(each => each.is_marked) {
    text += "The rest of the day also allows for one restart by hand at a time.\n"
  }

  text + warning(order, generator.surge)
}

fn warning(order: [Appliance], surge: Int) -> Text {
  var rows = ""
  for at, appliance in order {
    over_by = restart_peak(order, at) - surge
    if appliance.is_marked or over_by <= 0 { continue }

    var off = 1
    while restart_peak(order[..order.size - off], at) > surge { off += 1 }

    steps = if off == 1 { "step" } else { "steps {order.size - off + 1} to" }
    rows += "{label(appliance)} {over_by} W {steps} {order.size}\n"
  }

  if rows.is_empty() { return "" }

  "\nStarting one of these again later could overload the generator.\n"
    + "Switch off the steps shown, start it, then switch them back on in order:\n\n"
    + "Appliance Over by Switch off first\n{rows}"
}

fn overloads(order: [Appliance], generator: Generator) -> Text {
  Generator { continuous, surge } = generator
  var text = ""
  running = order.sum(each => each.running)
  if running > continuous {
    text += "\nThe continuous limit of {continuous} W is exceeded by {running - continuous} W.\n"
    text += "With everything running, the load is {running} W.\n"
  }

  peak = model.lowest_peak(order)
  if peak > surge {
    text += "\nThe surge limit of {surge} W is exceeded by {peak - surge} W.\n"
    text += "Even in the best order, the load reaches {peak} W\n"
    text += "when {first_moment_at(peak, order)}.\n"
  }

  text
}

fn first_moment_at(peak: Int, order: [Appliance]) -> Text {
  var company = ", with nothing else on", has_compressor_on = false
  for at, appliance in order {
    if step_peak(order, at) == peak { return "{appliance.name} starts{company}" }

    has_compressor_on = has_compressor_on or appliance.has_compressor
    company = if has_compressor_on {
      " just as the compressors that are already on restart"
    } else {
      " with other appliances already running"
    }
  }

  for at, appliance in order {
    if appliance.is_marked and restart_peak(order, at) == peak {
      return "{appliance.name} starts again later in the day"
    }
  }

  panic("nothing reaches the peak")
}

fn advice(order: [Appliance], truck: Truck) -> Text {
  others = order.filter(each => not each.must_stay_on)
  (opening, one) = if others.size == order.size {
    ("\n", "one appliance")
  } else {
    ("\nWhat must stay on isn't offered below.\n", "one of the others")
  }

  choices =
    others.filter(choice => some_order_works(order.filter(each => each != choice), truck.generator))
  if not choices.is_empty() {
    return "{opening}Unplug any ONE of these, and check again for the order:\n\n" + listing(choices)
  }

  unplugged = model.best_to_unplug(truck) else return opening + no_list(truck)

  "{opening}Unplugging just {one} isn't enough. Here is one choice that works.\n"
    + "Unplug ALL of these, and check again for the order:\n\n"
    + listing(order.filter(each => unplugged.has(each)))
}

fn no_list(truck: Truck) -> Text {
  staying = truck.appliances.filter(each => each.must_stay_on)
  excesses = [
    ("continuous", staying.sum(each => each.running) - truck.generator.continuous),
    ("surge", model.lowest_peak(staying) - truck.generator.surge),
  ]

  var text = "By itself it's too much for the generator, so unplugging other things can't help.\n"
  for (limit, excess) in excesses {
    if excess > 0 {
      text += "With nothing else on, it exceeds the {limit} limit by {excess} W.\n"
    }
  }

  text
}

fn listing(appliances: [Appliance]) -> Text {
  "Appliance Running Starting\n"
    + appliances.map(each => "{label(each)} {each.running} W {each.starting} W\n").join("")
}
