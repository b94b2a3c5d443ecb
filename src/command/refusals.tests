// Each kind of overload, word for word, where unplugging one appliance is enough.
import server/scenarios
import ../main { expect_output }
import ./tacos { taco_truck }

test "refuses a load over the continuous limit" with scenarios {
  expect_output(taco_truck(continuous: 3500), 1, """
    NOT SAFE in any order.

    The continuous limit of 3500 W is exceeded by 650 W.
    With everything running, the load is 4150 W.

    Unplug any ONE of these, and check again for the order:

      Appliance  Running  Starting
      Blender      700 W    1400 W
      Griddle     1800 W    1800 W
    """)
}

test "refuses a motor that can't start even with nothing else on" with scenarios {
  file = """
    Generator: continuous 2000, surge 2500
    Lights: running 150, starting 150, no compressor
    Dough mixer: running 900, starting 2700, no compressor
    """
  expect_output(file, 1, """
    NOT SAFE in any order.

    The surge limit of 2500 W is exceeded by 200 W.
    Even in the best order, the load reaches 2700 W
    when Dough mixer starts, with nothing else on.

    Unplug any ONE of these, and check again for the order:

      Appliance    Running  Starting
      Dough mixer    900 W    2700 W
    """)
}

test "refuses compressors that overload the generator only if they restart together"
    with scenarios {
  file = """
    Generator: continuous 2000, surge 2500
    Fridge: running 400, starting 1200, compressor
    Freezer: running 500, starting 1500, compressor
    """
  expect_output(file, 1, """
    NOT SAFE in any order.

    The surge limit of 2500 W is exceeded by 200 W.
    Even in the best order, the load reaches 2700 W
    when Freezer starts just as the compressors that are already on restart.

    Unplug any ONE of these, and check again for the order:

      Appliance             Running  Starting
      Fridge (compressor)     400 W    1200 W
      Freezer (compressor)    500 W    1500 W
    """)
}

test "refuses two motors that can each start only when the other is off" with scenarios {
  file = """
    Generator: continuous 2000, surge 2000
    Mixer: running 500, starting 1900, no compressor
    Fan: running 300, starting 1800, no compressor
    """
  expect_output(file, 1, """
    NOT SAFE in any order.

    The surge limit of 2000 W is exceeded by 200 W.
    Even in the best order, the load reaches 2200 W
    when Mixer starts with other appliances already running.

    Unplug any ONE of these, and check again for the order:

      Appliance  Running  Starting
      Fan          300 W    1800 W
      Mixer        500 W    1900 W
    """)
}

test "names both limits when both are exceeded" with scenarios {
  file = """
    Generator: continuous 1000, surge 1500
    Oven: running 1800, starting 1900, no compressor
    Kettle: running 0, starting 50, no compressor
    """
  expect_output(file, 1, """
    NOT SAFE in any order.

    The continuous limit of 1000 W is exceeded by 800 W.
    With everything running, the load is 1800 W.

    The surge limit of 1500 W is exceeded by 400 W.
    Even in the best order, the load reaches 1900 W
    when Oven starts, with nothing else on.

    Unplug any ONE of these, and check again for the order:

      Appliance  Running  Starting
      Oven        1800 W    1900 W
    """)
}

test "refuses a marked appliance whose restart could overload the generator" with scenarios {
  file = taco_truck(marked: ["Blender"])
  expect_output(file, 1, """
    NOT SAFE in any order.

    The surge limit of 6500 W is exceeded by 150 W.
    Even in the best order, the load reaches 6650 W
    when Blender starts again later in the day.

    Unplug any ONE of these, and check again for the order:

      Appliance             Running  Starting
      Exhaust fan             600 W    1800 W
      Blender                 700 W    1400 W
      Fridge (compressor)     400 W    1200 W
      Freezer (compressor)    500 W    1500 W
      Griddle                1800 W    1800 W
      Lights                  150 W     150 W
    """)
}

test "names the first marked restart that peaks, and unplugging it leaves the next" with scenarios {
  file = """
    Generator: continuous 2000, surge 2500
    Fridge: running 400, starting 1200, compressor
    Mixer: running 200, starting 1100, no compressor, restarted by hand
    Blender: running 300, starting 1200, no compressor, restarted by hand
    Slicer: running 200, starting 1000, no compressor, restarted by hand
    Lights: running 150, starting 150, no compressor
    """
  expect_output(file, 1, """
    NOT SAFE in any order.

    The surge limit of 2500 W is exceeded by 450 W.
    Even in the best order, the load reaches 2950 W
    when Mixer starts again later in the day.

    Unplug any ONE of these, and check again for the order:

      Appliance            Running  Starting
      Fridge (compressor)    400 W    1200 W
    """)
}
