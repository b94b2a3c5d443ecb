// Trucks for the tests of several modules.
import ./truck { Appliance, Generator, Truck, Watts }

pub fn plain(name: Str, running: Watts, starting: Watts) -> Appliance {
  require running <= starting

  Appliance { name, running, starting, has_compressor: false, is_marked: false }
}

pub fn marked(name: Str, running: Watts, starting: Watts) -> Appliance {
  require running <= starting

  Appliance { name, running, starting, has_compressor: false, is_marked: true }
}

pub fn compressor(name: Str, running: Watts, starting: Watts) -> Appliance {
  require running <= starting

  Appliance { name, running, starting, has_compressor: true, is_marked: false }
}

pub fn generator(continuous: Watts, surge: Watts) -> Generator {
  require continuous <= surge

  Generator { continuous, surge }
}

pub fn file_for(truck: Truck) -> Text {
  var text = "Generator: continuous {truck.generator.continuous}, surge {truck.generator.surge}\n"
  for each in truck.appliances {
    kind = if each.has_compressor { "compressor" } else { "no compressor" }
    mark = if each.is_marked { ", restarted by hand" } else { "" }
    text += "{each.name}: running {each.running}, starting {each.starting}, {kind}{mark}\n"
  }

  text
}
