// The advice, word for word, when several appliances have to be unplugged.
import server/scenarios
import ../main { expect_output }
import ../samples { numbered }
import ./tacos { taco_truck }

fn oven_and_lamps(lamps: Size) -> Text {
  "Generator: continuous 1800, surge 2000\nOven: running 1700, starting 1800, no compressor\n"
    + numbered("Lamp", lamps, 100)
}

test "names several appliances if no one of them is enough" with scenarios {
  expect_output(taco_truck(continuous: 1900), 1, """
    NOT SAFE in any order.

    The continuous limit of 1900 W is exceeded by 2250 W.
    With everything running, the load is 4150 W.

    Unplugging just one appliance isn't enough. Here is one choice that works.
    Unplug ALL of these, and check again for the order:

      Appliance  Running  Starting
      Blender      700 W    1400 W
      Griddle     1800 W    1800 W
    """)
}

test "one large appliance is unplugged in place of many small ones" with scenarios {
  file =
    "Generator: continuous 3000, surge 4000\nOven: running 2900, starting 3000, no compressor\n"
      + numbered("Warmer", 7, 500)
  expect_output(file, 1, """
    NOT SAFE in any order.

    The continuous limit of 3000 W is exceeded by 3400 W.
    With everything running, the load is 6400 W.

    The surge limit of 4000 W is exceeded by 2400 W.
    Even in the best order, the load reaches 6400 W
    when Warmer 7 starts with other appliances already running.

    Unplugging just one appliance isn't enough. Here is one choice that works.
    Unplug ALL of these, and check again for the order:

      Appliance  Running  Starting
      Oven        2900 W    3000 W
      Warmer 7     500 W     500 W
    """)
}

test "the shortest list is picked, and the food stays cold" with scenarios {
  file = """
    Generator: continuous 4000, surge 5000
    Griddle: running 1800, starting 1800, no compressor
    Coffee: running 1400, starting 1400, no compressor
    Water heater: running 1440, starting 1440, no compressor
    Exhaust fan: running 600, starting 1800, no compressor
    Lights: running 150, starting 150, no compressor
    Fridge: running 400, starting 1200, compressor
    Freezer: running 500, starting 1500, compressor
    """
  expect_output(file, 1, """
    NOT SAFE in any order.

    The continuous limit of 4000 W is exceeded by 2290 W.
    With everything running, the load is 6290 W.

    The surge limit of 5000 W is exceeded by 3090 W.
    Even in the best order, the load reaches 8090 W
    when Freezer starts just as the compressors that are already on restart.

    Unplugging just one appliance isn't enough. Here is one choice that works.
    Unplug ALL of these, and check again for the order:

      Appliance     Running  Starting
      Griddle        1800 W    1800 W
      Water heater   1440 W    1440 W
    """)
}

test "lists that are as short spare compressors, and then what's earlier in the file"
    with scenarios {
  file = """
    Generator: continuous 3000, surge 5000
    Fridge: running 1000, starting 1200, compressor
    Kettle: running 1000, starting 1000, no compressor
    Toaster: running 1000, starting 1000, no compressor
    Grill: running 1000, starting 1500, no compressor
    Freezer: running 1000, starting 1200, compressor
    """
  expect_output(file, 1, """
    NOT SAFE in any order.

    The continuous limit of 3000 W is exceeded by 2000 W.
    With everything running, the load is 5000 W.

    The surge limit of 5000 W is exceeded by 400 W.
    Even in the best order, the load reaches 5400 W
    when Freezer starts just as the compressors that are already on restart.

    Unplugging just one appliance isn't enough. Here is one choice that works.
    Unplug ALL of these, and check again for the order:

      Appliance  Running  Starting
      Grill       1000 W    1500 W
      Toaster     1000 W    1000 W
    """)
}

test "a truck of 20 appliances gets the shortest list" with scenarios {
  expect_output(oven_and_lamps(19), 1, """
    NOT SAFE in any order.

    The continuous limit of 1800 W is exceeded by 1800 W.
    With everything running, the load is 3600 W.

    The surge limit of 2000 W is exceeded by 1600 W.
    Even in the best order, the load reaches 3600 W
    when Lamp 19 starts with other appliances already running.

    Unplugging just one appliance isn't enough. Here is one choice that works.
    Unplug ALL of these, and check again for the order:

      Appliance  Running  Starting
      Oven        1700 W    1800 W
      Lamp 19      100 W     100 W
    """)
}

test "a truck of 21 appliances keeps each one that fits in its turn" with scenarios {
  expect_output(oven_and_lamps(20), 1, """
    NOT SAFE in any order.

    The continuous limit of 1800 W is exceeded by 1900 W.
    With everything running, the load is 3700 W.

    The surge limit of 2000 W is exceeded by 1700 W.
    Even in the best order, the load reaches 3700 W
    when Lamp 20 starts with other appliances already running.

    Unplugging just one appliance isn't enough. Here is one choice that works.
    Unplug ALL of these, and check again for the order:

      Appliance  Running  Starting
      Lamp 2       100 W     100 W
      Lamp 3       100 W     100 W
      Lamp 4       100 W     100 W
      Lamp 5       100 W     100 W
      Lamp 6       100 W     100 W
      Lamp 7       100 W     100 W
      Lamp 8       100 W     100 W
      Lamp 9       100 W     100 W
      Lamp 10      100 W     100 W
      Lamp 11      100 W     100 W
      Lamp 12      100 W     100 W
      Lamp 13      100 W     100 W
      Lamp 14      100 W     100 W
      Lamp 15      100 W     100 W
      Lamp 16      100 W     100 W
      Lamp 17      100 W     100 W
      Lamp 18      100 W     100 W
      Lamp 19      100 W     100 W
      Lamp 20      100 W     100 W
    """)
}

test "a truck of 21 appliances keeps room for its marked ones to restart" with scenarios {
  file = """
    Generator: continuous 2500, surge 2700
    Blender: running 200, starting 900, no compressor, restarted by hand
    Mixer: running 200, starting 900, no compressor, restarted by hand
    """
  expect_output("{file}\n" + numbered("Lamp", 19, 100), 1, """
    NOT SAFE in any order.

    The surge limit of 2700 W is exceeded by 300 W.
    Even in the best order, the load reaches 3000 W
    when Blender starts again later in the day.

    Unplugging just one appliance isn't enough. Here is one choice that works.
    Unplug ALL of these, and check again for the order:

      Appliance  Running  Starting
      Lamp 17      100 W     100 W
      Lamp 18      100 W     100 W
      Lamp 19      100 W     100 W
    """)
}
