// What's aboard a food truck.

pub type Watts = Int where it >= 0

// A total of watts, or a difference of totals. No list of Watts is long enough to overflow it.
pub type Load = i128

// `continuous` limits the running watts, and `surge` limits the watts at any one moment.
pub data Generator { continuous: Watts, surge: Watts } where continuous <= surge

// `starting` is all that the appliance draws as it starts, and not an addition to `running`.
pub data Appliance { name: Text, running: Watts, starting: Watts, has_compressor: Bool }
  where running <= starting

pub data Truck { generator: Generator, appliances: List<Appliance> }
