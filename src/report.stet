// Words a plan for the truck's owner.
import unicode
import ./load { Spare }
import ./planner { Plan, has_true_figures, least_is_at_a_start, loads_fit, releases_most_first }
import ./restarts
import ./safety { is_safe }
import ./truck { Appliance, Generator, Load }
import ./unplug

// There are no commas between thousands, since the file doesn't take them.
fn watts(amount: Load) -> Text { "{amount} W" }

pub fn label(appliance: Appliance) -> Text {
  if appliance.has_compressor { "{appliance.name} (compressor)" } else { appliance.name }
}

fn spare_row(number: Str, title: Str, spare: Spare) -> List<Text> {
  [number, title, watts(spare.continuous), watts(spare.surge)]
}

pub fn safe_order(plan: Plan, generator: Generator) -> Text {
  require plan.is_safe()
  proved require is_safe(plan.order, generator)

  if plan.order.is_empty() { return "There are no appliances to switch on.\n" }

  var rows: List<List<Text>> = [["Step", "Switch on", "Continuous spare", "Surge spare"]]
  for at, appliance in plan.order {
    rows.push(spare_row("{at + 1}", label(appliance), plan.steps[at]))
  }

  rows.push(spare_row("", "Rest of the day", plan.rest_of_day))

  var text = "SAFE in this order. Let each appliance settle before you switch on the next.\n\n"
  text += unicode.format_table(rows, [:right, :left, :right, :right])
  text += "\nSurge spare is what's left if all the compressors that are on restart at once.\n"
  if plan.order.any(each => each.is_marked) {
    text += "The rest of the day also allows for one restart by hand at a time.\n"
  }

  text + restart_warning(plan.order, generator)
}

fn restart_warning(order: [Appliance], generator: Generator) -> Text {
  proved require is_safe(order, generator)

  warnings = restarts.warnings(order, generator)
  if warnings.is_empty() { return "" }

  var rows: List<List<Text>> = [["", "Appliance", "Over by", "Switch off first"]]
  for each in warnings {
    rows.push(["", order[each.at].name, watts(each.over_by), steps(each.first_off + 1, order.size)])
  }

  "\nStarting one of these again later could overload the generator.\n"
    + "Switch off the steps shown, start it, then switch them back on in order:\n\n"
    + unicode.format_table(rows, [:left, :left, :right, :left])
}

fn steps(first: Int, last: Int) -> Text {
  if first == last { "step {last}" } else { "steps {first} to {last}" }
}

// This leaves out the order, so that nobody follows one that isn't safe.
pub fn refusal(plan: Plan, listed: [Appliance], generator: Generator) -> Text {
  require not plan.is_safe()
  proved require has_true_figures(plan, generator), releases_most_first(plan.order)
  proved require is_permutation(plan.order, listed)

  proof loads_fit(plan, generator)
  proof least_is_at_a_start(plan, generator)

  var text = "NOT SAFE in any order.\n"
  if plan.least.continuous < 0 {
    text += exceeded("continuous", generator.continuous, plan.least.continuous)
    text += "With everything running, the load is "
    text += "{watts(generator.continuous - plan.least.continuous)}.\n"
  }

  if plan.least.surge < 0 {
    text += exceeded("surge", generator.surge, plan.least.surge)
    text += "Even in the best order, the load reaches {watts(generator.surge - plan.least.surge)}\n"
    text += "when {worst_moment(plan)}.\n"
  }

  text + advice(plan, listed, generator)
}

fn exceeded(limit_name: Str, limit: Load, spare: Load) -> Text {
  "\nThe {limit_name} limit of {watts(limit)} is exceeded by {watts(-spare)}.\n"
}

fn worst_moment(plan: Plan) -> Text {
  proved require releases_most_first(plan.order)

  at = plan.steps.find_where(step => step.surge == plan.least.surge) else {
    marked = plan.worst_marked() else panic("only a marked restart can peak above every step")
    return "{plan.order[marked].name} starts again later in the day"
  }

  name = plan.order[at].name

  if plan.order[..at].any(each => each.has_compressor) {
    "{name} starts just as the compressors that are already on restart"
  } else if at > 0 {
    "{name} starts with other appliances already running"
  } else {
    "{name} starts, with nothing else on"
  }
}

fn advice(plan: Plan, listed: [Appliance], generator: Generator) -> Text {
  proved require has_true_figures(plan, generator), releases_most_first(plan.order)
  proved require is_permutation(plan.order, listed)

  has_staying = listed.any(each => each.must_stay_on)
  opening = if has_staying { "\nWhat must stay on isn't offered below.\n" } else { "\n" }
  one = if has_staying { "one of the others" } else { "one appliance" }
  opening + match unplug.advise(plan, listed, generator) {
    :any_one(choices) =>
      "Unplug any ONE of these, and check again for the order:\n\n" + appliance_table(choices)
    :all(split) => "Unplugging just {one} isn't enough. Here is one choice that works.\n"
      + "Unplug ALL of these, and check again for the order:\n\n"
      + appliance_table(split.unplugged)
    :no_list(spare) =>
      "By itself it's too much for the generator, so unplugging other things can't help.\n"
        + exceeded_by_staying("continuous", spare.continuous)
        + exceeded_by_staying("surge", spare.surge)
  }
}

fn exceeded_by_staying(limit_name: Str, spare: Load) -> Text {
  if spare >= 0 { return "" }
  "With nothing else on, it exceeds the {limit_name} limit by {watts(-spare)}.\n"
}

fn appliance_table(appliances: [Appliance]) -> Text {
  var rows: List<List<Text>> = [["", "Appliance", "Running", "Starting"]]
  for each in appliances {
    rows.push(["", label(each), watts(each.running), watts(each.starting)])
  }

  unicode.format_table(rows, [:left, :left, :right, :right])
}
