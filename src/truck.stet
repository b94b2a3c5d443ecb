// What's aboard a food truck.

pub type Watts = Int where it >= 0

// A total of watts, or a difference of totals. No list of Watts is long enough to overflow it.
pub type Load = i128

// `continuous` limits the running watts, and `surge` limits the watts at any one moment.
pub data Generator { continuous: Watts, surge: Watts } where continuous <= surge

// `starting` is all that the appliance draws as it starts, and not an addition to `running`.
// `is_marked` says that the owner may start it again by hand at any time.
// `must_stay_on` only keeps it out of the lists of what to unplug.
pub data Appliance {
  name: Text,
  running: Watts,
  starting: Watts,
  has_compressor: Bool,
  is_marked: Bool,
  must_stay_on: Bool,
} where running <= starting and not (has_compressor and is_marked)

pub data Truck { generator: Generator, appliances: List<Appliance> }

// A truck's appliances, divided into those to keep and those to unplug.
pub data Split { kept: List<Appliance>, unplugged: List<Appliance> }
