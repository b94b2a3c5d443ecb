// Trucks for the tests of several modules.
import ./truck { Appliance, Generator, Truck, Watts }

pub fn plain(name: Str, running: Watts, starting: Watts) -> Appliance {
  require running <= starting

  Appliance {
    name,
    running,
    starting,
    has_compressor: false,
    is_marked: false,
    must_stay_on: false,
  }
}

pub fn marked(name: Str, running: Watts, starting: Watts) -> Appliance {
  require running <= starting

  Appliance { ..plain(name, running, starting), is_marked: true }
}

pub fn compressor(name: Str, running: Watts, starting: Watts) -> Appliance {
  require running <= starting

  Appliance { ..plain(name, running, starting), has_compressor: true }
}

pub fn staying(appliance: Appliance) -> Appliance { Appliance { ..appliance, must_stay_on: true } }

pub fn generator(continuous: Watts, surge: Watts) -> Generator {
  require continuous <= surge

  Generator { continuous, surge }
}

pub fn file_for(truck: Truck) -> Text {
  var text = "Generator: continuous {truck.generator.continuous}, surge {truck.generator.surge}\n"
  for each in truck.appliances {
    kind = if each.has_compressor { "compressor" } else { "no compressor" }
    mark = if each.is_marked { ", restarted by hand" } else { "" }
    stay = if each.must_stay_on { ", must stay on" } else { "" }
    text += "{each.name}: running {each.running}, starting {each.starting}, {kind}{mark}{stay}\n"
  }

  text
}

// The lines for `count` appliances that are alike, numbered from 1.
pub fn numbered(name: Str, count: Size, watts: Int) -> Text {
  List
    .filled_by(count, at => "{name} {at + 1}: running {watts}, starting {watts}, no compressor\n")
    .join("")
}
