// Compares the command's whole answer with the slow model's, and then does what it says.
import server/scenarios { CommandResult, run_command }
import ../expected_output
import ../main { with_file }
import ../model
import ../samples { compressor, generator, marked, plain }
import ../truck { Appliance, Truck }

fn run_on(truck: Truck) -> CommandResult {
  scenarios.write_file("truck.txt", samples.file_for(truck))
  run_command("truck.txt")
}

// Compares the whole output with the model's, and then does what any warning or refusal says.
fn expect_right_answer(truck: Truck) {
  run = run_on(truck)
  is_possible = model.some_order_works(truck.appliances, truck.generator)
  expect expected_output.without_padding(run.stdout) == expected_output.for_truck(truck)
  expect run.exit_code == if is_possible { 0 } else { 1 }
  expect run.stderr == ""
  if is_possible {
    expect_restarts_work(truck, run.stdout)
  } else {
    expect_advice_works(truck, run.stdout)
  }
}

// Starts each appliance again, marked or not, after switching off any steps that are shown for it.
fn expect_restarts_work(truck: Truck, answer: Str) {
  order = model.described_order(truck.appliances)
  rows = answer.cut_text("Switch off first\n").1 else ""
  for at, appliance in order {
    var left_on = order.size
    for row in rows.lines() {
      if row.words().list() is [name, _, "W", _, first_off, ..] and name == appliance.name {
        left_on = (first_off.to_int() else panic("a step is a number")) - 1
      }
    }

    expect at < left_on
    expect model.restart_peak(order[..left_on], at) <= truck.generator.surge
    for step in left_on..order.size { expect model.step_peak(order, step) <= truck.generator.surge }
  }
}

fn expect_advice_works(truck: Truck, refusal: Str) {
  staying = truck.appliances.filter(each => each.must_stay_on)
  (_, some(rows)) = refusal.cut_text("Starting\n") else {
    alone = run_on(Truck { ..truck, appliances: staying })
    expect alone.exit_code == 1
    expect figures_after(" limit by ", refusal) == figures_after(" exceeded by ", alone.stdout)
    return
  }

  names = rows.lines().map(row => "{row.trim().cut(' ').0}")
  choices: List<List<Text>> = if refusal.contains("any ONE") {
    names.map(name => [name])
  } else {
    [names]
  }

  expect not names.is_empty()
  expect not staying.any(each => names.has(each.name))
  for unplugged in choices {
    rest = truck.appliances.filter(each => not unplugged.has(each.name))
    expect run_on(Truck { ..truck, appliances: rest }).exit_code == 0
  }
}

fn figures_after(words: Str, answer: Str) -> List<Text> {
  answer.lines().filter_map(line => line.cut_text(words).1.map(figure => "{figure}"))
}

// Up to the advice, the answer also has to be the one for a file without the field.
fn expect_only_advice_changes(truck: Truck) {
  expect_right_answer(truck)

  without = truck.appliances.map(each => Appliance { ..each, must_stay_on: false })
  before = run_on(Truck { ..truck, appliances: without })
  after = run_on(truck)
  expect after.exit_code == before.exit_code
  expect up_to_advice(after.stdout) == up_to_advice(before.stdout)
}

fn up_to_advice(answer: Str) -> Str {
  answer.cut_text("\nUnplug").0.cut_text("\n\nWhat must stay on").0.trim_end()
}

test "the whole output agrees with trying every order" (small: model.SmallTruck) with scenarios {
  with_file("", () => expect_right_answer(small.truck()))
}

// Drawn limits are seldom high enough for a full truck, or within a watt of what it needs.
test "the whole output is right at each limit, and a watt below it" (small: model.SmallTruck)
    with scenarios {
  appliances = small.truck().appliances
  running = appliances.sum(each => each.running)
  peak = model.lowest_peak(appliances)
  with_file("", () => {
    for continuous in [running, running - 1] {
      for surge in [peak, peak - 1] {
        if 0 <= continuous <= surge {
          expect_right_answer(Truck { generator: generator(continuous, surge), appliances })
        }
      }
    }
  })
}

// These reach each wording of the worst moment with both lists of what to unplug, whatever is
// drawn.
test "the whole output is right under every small generator" with scenarios {
  appliances = each(
    [compressor("a", 1, 3), plain("b", 2, 2), plain("c", 1, 4), compressor("d", 0, 1)],
    [compressor("a", 1, 1), plain("b", 1, 6), plain("c", 1, 6), plain("d", 0, 5)],
    [plain("a", 1, 1), compressor("b", 1, 2), plain("c", 1, 7), plain("d", 1, 3)],
    [marked("a", 1, 3), marked("b", 1, 4), compressor("c", 1, 2), plain("d", 1, 1)],
    [marked("a", 0, 3), plain("b", 1, 5), marked("c", 1, 4), compressor("d", 1, 3)],
    [plain("a", 1, 4), marked("b", 1, 2), marked("c", 1, 1), plain("d", 1, 3)],
  )
  with_file("", () => {
    for continuous in 0..=4 {
      for surge in continuous..=7 {
        expect_right_answer(Truck { generator: generator(continuous, surge), appliances })
      }
    }
  })
}

test "what must stay on changes only the advice" (drawn: model.StayingTruck) with scenarios {
  with_file("", () => expect_only_advice_changes(drawn.truck()))
}

test "the whole output is right for each choice of what must stay on" with scenarios {
  aboard = each(
    [compressor("a", 1, 3), plain("b", 2, 2), plain("c", 1, 4), compressor("d", 0, 1)],
    [marked("a", 1, 3), marked("b", 1, 4), compressor("c", 1, 2), plain("d", 1, 1)],
  )
  choice = each(1..16)
  appliances =
    List.filled_by(4, at => Appliance { ..aboard[at], must_stay_on: ((choice >> at) & 1) == 1 })
  with_file("", () => {
    for continuous in [2, 4] {
      for surge in continuous..=8 {
        expect_only_advice_changes(Truck { generator: generator(continuous, surge), appliances })
      }
    }
  })
}
