// A slow model of SPEC.md, which tries every order and every set of compressors that could restart.
// It calls none of the program's code.
import ./truck { Appliance, Generator, Truck }

// The numbers are small, so that ties and loads exactly at a limit are common.
type Few = Int where 0 <= it <= 6
type Limit = Int where 0 <= it <= 20
type Kind = plain | compressor | marked
data Drawn { running: Few, extra: Few, kind: Kind }
type DrawnList = List<Drawn> where it.size <= 5
pub data SmallTruck { continuous: Limit, extra: Limit, appliances: DrawnList }

pub fn SmallTruck.truck(self) -> Truck {
  var appliances = List<Appliance>()
  for at, drawn in @appliances {
    appliances.push(Appliance {
      name: "a{at}",
      running: drawn.running,
      starting: drawn.running + drawn.extra,
      has_compressor: drawn.kind == :compressor,
      is_marked: drawn.kind == :marked,
      must_stay_on: false,
    })
  }

  generator = Generator { continuous: @continuous, surge: @continuous + @extra }
  Truck { generator, appliances }
}

// A small truck, and which of its appliances must stay on.
pub data StayingTruck { small: SmallTruck, stays: [Bool; 5] }

pub fn StayingTruck.truck(self) -> Truck {
  var truck = @small.truck()
  for at, edit each in truck.appliances { each.must_stay_on = @stays[at] }

  truck
}

// The highest draw of these appliances, over every choice of compressors that restart.
pub fn highest_draw(on: [Appliance]) -> Int {
  var highest = 0
  for choice in 0..1 << on.size {
    var draw = 0
    for at, each in on {
      restarts = each.has_compressor and ((choice >> at) & 1) == 1
      draw += if restarts { each.starting } else { each.running }
    }

    highest = max(highest, draw)
  }

  highest
}

pub fn step_peak(order: [Appliance], at: Int) -> Int {
  highest_draw(order[..at]) + order[at].starting
}

// The highest draw if `on[at]` is started again by hand, with all the others on.
pub fn restart_peak(on: [Appliance], at: Int) -> Int {
  highest_draw(on[..at] + on[at + 1..]) + on[at].starting
}

pub fn rest_of_day_peak(on: [Appliance]) -> Int {
  var highest = highest_draw(on)
  for at, each in on {
    if each.is_marked { highest = max(highest, restart_peak(on, at)) }
  }

  highest
}

pub fn peak(order: [Appliance]) -> Int {
  var highest = rest_of_day_peak(order)
  for at in 0..order.size { highest = max(highest, step_peak(order, at)) }

  highest
}

fn all_orders(appliances: [Appliance]) -> List<List<Appliance>> {
  if appliances.is_empty() { return [[]] }

  var orders = List<List<Appliance>>()
  for at, last in appliances {
    for order in all_orders(appliances[..at] + appliances[at + 1..]) { orders.push(order + [last]) }
  }

  orders
}

pub fn lowest_peak(appliances: [Appliance]) -> Int {
  all_orders(appliances).map(order => peak(order)).min() else panic("there's always an order")
}

pub fn some_order_works(appliances: [Appliance], generator: Generator) -> Bool {
  appliances.sum(each => each.running) <= generator.continuous
    and lowest_peak(appliances) <= generator.surge
}

// The order that README.md and NOTES.md describe: next is whatever gives back the most, and the
// first in the file if there's a tie.
pub fn described_order(appliances: [Appliance]) -> List<Appliance> {
  var waiting = copy appliances, order = List<Appliance>()
  while waiting.map(each => given_back(each)).max() is some(most) {
    order += waiting.filter(each => given_back(each) == most)
    waiting.retain(each => given_back(each) < most)
  }

  order
}

fn given_back(appliance: Appliance) -> Int {
  if appliance.has_compressor { 0 } else { appliance.starting - appliance.running }
}

// The list to unplug from a truck of up to 20 appliances, in the file's order, if any list works.
pub fn best_to_unplug(truck: Truck) -> List<Appliance>? {
  var lists: List<List<Appliance>> = [[]]
  for each in truck.appliances {
    if not each.must_stay_on { lists += lists.map(list => list + [each]) }
  }

  var best: List<Appliance>? = none
  for list in lists {
    if best is some(other) and not is_better(list, other, truck.appliances) { continue }

    rest = truck.appliances.filter(each => not list.has(each))
    if some_order_works(rest, truck.generator) { best = list }
  }

  best
}

fn is_better(list: [Appliance], other: [Appliance], file: [Appliance]) -> Bool {
  if list.size != other.size { return list.size < other.size }

  compressors = list.count(each => each.has_compressor)
  other_compressors = other.count(each => each.has_compressor)
  if compressors != other_compressors { return compressors < other_compressors }

  first = file.first_where(each => list.has(each) != other.has(each)) else return false
  other.has(first)
}

// The list to unplug from a larger truck. What must stay on is kept first, and then each of the
// others that fits when its turn comes.
pub fn left_over(truck: Truck) -> List<Appliance> {
  var kept = truck.appliances.filter(each => each.must_stay_on), unplugged = List<Appliance>()
  for each in described_order(truck.appliances).filter(each => not each.must_stay_on) {
    fits = some_order_works(kept + [each], truck.generator)
    if fits { kept.push(each) } else { unplugged.push(each) }
  }

  unplugged
}
