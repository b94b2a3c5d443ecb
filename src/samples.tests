// Trucks for the tests of several modules.
import ./truck { Appliance, Generator, Truck, Watts }

pub fn plain(name: Str, running: Watts, starting: Watts) -> Appliance {
  require running <= starting

  Appliance { name, running, starting, has_compressor: false }
}

pub fn compressor(name: Str, running: Watts, starting: Watts) -> Appliance {
  require running <= starting

  Appliance { name, running, starting, has_compressor: true }
}

pub fn generator(continuous: Watts, surge: Watts) -> Generator {
  require continuous <= surge

  Generator { continuous, surge }
}

pub fn file_for(truck: Truck) -> Text {
  var text = "Generator: continuous {truck.generator.continuous}, surge {truck.generator.surge}\n"
  for each in truck.appliances {
    kind = if each.has_compressor { "compressor" } else { "no compressor" }
    text += "{each.name}: running {each.running}, starting {each.starting}, {kind}\n"
  }

  text
}
