// The advice, word for word, when some appliances must stay on.
import server/scenarios
import ../main { expect_output }
import ../samples { numbered }
import ./tacos { taco_truck }

test "what must stay on isn't offered, though it would be enough" with scenarios {
  file = taco_truck(surge: 5000, staying: ["Fridge", "Freezer"])
  expect_output(file, 1, """
    NOT SAFE in any order.

    The surge limit of 5000 W is exceeded by 950 W.
    Even in the best order, the load reaches 5950 W
    when Lights starts just as the compressors that are already on restart.

    What must stay on isn't offered below.
    Unplug any ONE of these, and check again for the order:

      Appliance  Running  Starting
      Griddle     1800 W    1800 W
    """)
}

test "several of the others are unplugged in place of one that must stay on" with scenarios {
  file = taco_truck(surge: 5150, staying: ["Fridge", "Freezer", "Griddle"])
  expect_output(file, 1, """
    NOT SAFE in any order.

    The surge limit of 5150 W is exceeded by 800 W.
    Even in the best order, the load reaches 5950 W
    when Lights starts just as the compressors that are already on restart.

    What must stay on isn't offered below.
    Unplugging just one of the others isn't enough. Here is one choice that works.
    Unplug ALL of these, and check again for the order:

      Appliance  Running  Starting
      Blender      700 W    1400 W
      Lights       150 W     150 W
    """)
}

test "the fewest of the others are unplugged when both limits are exceeded" with scenarios {
  file = taco_truck(continuous: 3000, surge: 3300, staying: ["Fridge", "Freezer"])
  expect_output(file, 1, """
    NOT SAFE in any order.

    The continuous limit of 3000 W is exceeded by 1150 W.
    With everything running, the load is 4150 W.

    The surge limit of 3300 W is exceeded by 2650 W.
    Even in the best order, the load reaches 5950 W
    when Lights starts just as the compressors that are already on restart.

    What must stay on isn't offered below.
    Unplugging just one of the others isn't enough. Here is one choice that works.
    Unplug ALL of these, and check again for the order:

      Appliance  Running  Starting
      Blender      700 W    1400 W
      Griddle     1800 W    1800 W
      Lights       150 W     150 W
    """)
}

test "a marked appliance that must stay on is left room to restart" with scenarios {
  file = """
    Generator: continuous 5000, surge 6000
    Fridge: running 400, starting 1200, compressor
    Freezer: running 500, starting 1500, compressor
    Griddle: running 1800, starting 1800, no compressor, must stay on
    Exhaust fan: running 600, starting 1800, no compressor
    Blender: running 700, starting 1400, no compressor, restarted by hand ,  MUST  Stay on
    Lights: running 150, starting 150, no compressor
    """
  expect_output(file, 1, """
    NOT SAFE in any order.

    The surge limit of 6000 W is exceeded by 650 W.
    Even in the best order, the load reaches 6650 W
    when Blender starts again later in the day.

    What must stay on isn't offered below.
    Unplug any ONE of these, and check again for the order:

      Appliance             Running  Starting
      Fridge (compressor)     400 W    1200 W
      Freezer (compressor)    500 W    1500 W
    """)
}

test "a tie among the others keeps what's earlier in the file" with scenarios {
  file = """
    Generator: continuous 2050, surge 2500
    Till: running 50, starting 50, no compressor, must stay on
    Urn: running 1000, starting 1000, no compressor
    Warmer: running 1000, starting 1000, no compressor
    Toaster: running 1000, starting 1000, no compressor, must stay on
    Kettle: running 1000, starting 1000, no compressor
    """
  expect_output(file, 1, """
    NOT SAFE in any order.

    The continuous limit of 2050 W is exceeded by 2000 W.
    With everything running, the load is 4050 W.

    The surge limit of 2500 W is exceeded by 1550 W.
    Even in the best order, the load reaches 4050 W
    when Kettle starts with other appliances already running.

    What must stay on isn't offered below.
    Unplugging just one of the others isn't enough. Here is one choice that works.
    Unplug ALL of these, and check again for the order:

      Appliance  Running  Starting
      Warmer      1000 W    1000 W
      Kettle      1000 W    1000 W
    """)
}

test "a truck of 21 appliances keeps what must stay on first" with scenarios {
  file = "Generator: continuous 2500, surge 2850\n"
    + numbered("Lamp", 19, 100)
    + "Fridge: running 400, starting 1200, compressor, must stay on\n"
    + "Till: running 50, starting 50, no compressor\n"
  expect_output(file, 1, """
    NOT SAFE in any order.

    The surge limit of 2850 W is exceeded by 300 W.
    Even in the best order, the load reaches 3150 W
    when Till starts just as the compressors that are already on restart.

    What must stay on isn't offered below.
    Unplugging just one of the others isn't enough. Here is one choice that works.
    Unplug ALL of these, and check again for the order:

      Appliance  Running  Starting
      Lamp 17      100 W     100 W
      Lamp 18      100 W     100 W
      Lamp 19      100 W     100 W
    """)
}

test "there's no list if what must stay on is too much by itself" with scenarios {
  file = taco_truck(continuous: 2500, surge: 2699, staying: ["Fridge", "Freezer"])
  expect_output(file, 1, """
    NOT SAFE in any order.

    The continuous limit of 2500 W is exceeded by 1650 W.
    With everything running, the load is 4150 W.

    The surge limit of 2699 W is exceeded by 3251 W.
    Even in the best order, the load reaches 5950 W
    when Lights starts just as the compressors that are already on restart.

    What must stay on isn't offered below.
    By itself it's too much for the generator, so unplugging other things can't help.
    With nothing else on, it exceeds the surge limit by 1 W.
    """)
}

test "says how far over what must stay on is by itself" with scenarios {
  file = """
    Generator: continuous 2000, surge 2500
    Fridge: running 400, starting 1200, compressor, must stay on
    Freezer: running 500, starting 1500, compressor, must stay on
    Griddle: running 1800, starting 1800, no compressor
    """
  expect_output(file, 1, """
    NOT SAFE in any order.

    The continuous limit of 2000 W is exceeded by 700 W.
    With everything running, the load is 2700 W.

    The surge limit of 2500 W is exceeded by 2000 W.
    Even in the best order, the load reaches 4500 W
    when Griddle starts just as the compressors that are already on restart.

    What must stay on isn't offered below.
    By itself it's too much for the generator, so unplugging other things can't help.
    With nothing else on, it exceeds the surge limit by 200 W.
    """)
}

test "what must stay on may exceed both limits, and its marked restart counts" with scenarios {
  file = """
    Generator: continuous 1000, surge 2000
    Fridge: running 400, starting 1200, compressor, must stay on
    Kettle: running 1500, starting 1500, no compressor
    Mixer: running 700, starting 1400, no compressor, restarted by hand, must stay on
    """
  expect_output(file, 1, """
    NOT SAFE in any order.

    The continuous limit of 1000 W is exceeded by 1600 W.
    With everything running, the load is 2600 W.

    The surge limit of 2000 W is exceeded by 2100 W.
    Even in the best order, the load reaches 4100 W
    when Mixer starts again later in the day.

    What must stay on isn't offered below.
    By itself it's too much for the generator, so unplugging other things can't help.
    With nothing else on, it exceeds the continuous limit by 100 W.
    With nothing else on, it exceeds the surge limit by 600 W.
    """)
}

test "what must stay on is measured in its best order, and may be exactly at a limit"
    with scenarios {
  file = """
    Generator: continuous 1400, surge 1800
    Warmer: running 900, starting 900, no compressor, must stay on
    Exhaust fan: running 600, starting 1800, no compressor, must stay on
    Fridge: running 400, starting 1200, compressor
    """
  expect_output(file, 1, """
    NOT SAFE in any order.

    The continuous limit of 1400 W is exceeded by 500 W.
    With everything running, the load is 1900 W.

    The surge limit of 1800 W is exceeded by 900 W.
    Even in the best order, the load reaches 2700 W
    when Fridge starts with other appliances already running.

    What must stay on isn't offered below.
    By itself it's too much for the generator, so unplugging other things can't help.
    With nothing else on, it exceeds the continuous limit by 100 W.
    """)
}
