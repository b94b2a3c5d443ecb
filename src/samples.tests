// Trucks for the tests of several modules.
import ./truck { Appliance, Generator, Watts }

pub fn plain(name: Str, running: Watts, starting: Watts) -> Appliance {
  require running <= starting

  Appliance { name, running, starting, has_compressor: false }
}

pub fn compressor(name: Str, running: Watts, starting: Watts) -> Appliance {
  require running <= starting

  Appliance { name, running, starting, has_compressor: true }
}

pub fn generator(continuous: Watts, surge: Watts) -> Generator {
  require continuous <= surge

  Generator { continuous, surge }
}
