// These tests run the real main on a simulated machine.
import server/scenarios { CommandResult, run_command, start_command }
import ./command/tacos { taco_truck }
import ./samples { numbered }

pub fn with_file(contents: Str, scene: fn()) {
  scenarios.run(main, autostart: false, files: [("truck.txt", contents)], scene)
}

pub fn expect_output(contents: Str, exit_code: u8, lines: Str) {
  with_file(contents, () => {
    expect run_command("truck.txt") == CommandResult { exit_code, stdout: "{lines}\n" }
  })
}

test "prints a safe order, with the spare capacity at each step" with scenarios {
  expect_output(taco_truck(), 0, """
    SAFE in this order. Let each appliance settle before you switch on the next.

    Step  Switch on             Continuous spare  Surge spare
       1  Exhaust fan                     4400 W       4700 W
       2  Blender                         3700 W       4500 W
       3  Fridge (compressor)             3300 W       4000 W
       4  Freezer (compressor)            2800 W       2500 W
       5  Griddle                         1000 W        700 W
       6  Lights                           850 W        550 W
          Rest of the day                  850 W        550 W

    Surge spare is what's left if all the compressors that are on restart at once.

    Starting one of these again later could overload the generator.
    Switch off the steps shown, start it, then switch them back on in order:

      Appliance    Over by  Switch off first
      Exhaust fan    650 W  steps 5 to 6
      Blender        150 W  step 6
    """)
}

test "a truck with no appliances is safe" with scenarios {
  expect_output("Generator: continuous 1, surge 1", 0, "There are no appliances to switch on.")
}

test "refuses a load over the continuous limit" with scenarios {
  expect_output(taco_truck(continuous: 3500), 1, """
    NOT SAFE in any order.

    The continuous limit of 3500 W is exceeded by 650 W.
    With everything running, the load is 4150 W.

    Unplug any ONE of these, and check again for the order:

      Appliance  Running  Starting
      Blender      700 W    1400 W
      Griddle     1800 W    1800 W
    """)
}

test "refuses compressors that overload the generator only if they restart together"
    with scenarios {
  file = """
    Generator: continuous 2000, surge 2500
    Fridge: running 400, starting 1200, compressor
    Freezer: running 500, starting 1500, compressor
    """
  expect_output(file, 1, """
    NOT SAFE in any order.

    The surge limit of 2500 W is exceeded by 200 W.
    Even in the best order, the load reaches 2700 W
    when Freezer starts just as the compressors that are already on restart.

    Unplug any ONE of these, and check again for the order:

      Appliance             Running  Starting
      Fridge (compressor)     400 W    1200 W
      Freezer (compressor)    500 W    1500 W
    """)
}

test "refuses two motors that can each start only when the other is off" with scenarios {
  file = """
    Generator: continuous 2000, surge 2000
    Mixer: running 500, starting 1900, no compressor
    Fan: running 300, starting 1800, no compressor
    """
  expect_output(file, 1, """
    NOT SAFE in any order.

    The surge limit of 2000 W is exceeded by 200 W.
    Even in the best order, the load reaches 2200 W
    when Mixer starts with other appliances already running.

    Unplug any ONE of these, and check again for the order:

      Appliance  Running  Starting
      Fan          300 W    1800 W
      Mixer        500 W    1900 W
    """)
}

test "names both limits when both are exceeded" with scenarios {
  file = """
    Generator: continuous 1000, surge 1500
    Oven: running 1800, starting 1900, no compressor
    Kettle: running 0, starting 50, no compressor
    """
  expect_output(file, 1, """
    NOT SAFE in any order.

    The continuous limit of 1000 W is exceeded by 800 W.
    With everything running, the load is 1800 W.

    The surge limit of 1500 W is exceeded by 400 W.
    Even in the best order, the load reaches 1900 W
    when Oven starts, with nothing else on.

    Unplug any ONE of these, and check again for the order:

      Appliance  Running  Starting
      Oven        1800 W    1900 W
    """)
}

test "names several appliances if no one of them is enough" with scenarios {
  expect_output(taco_truck(continuous: 1900), 1, """
    NOT SAFE in any order.

    The continuous limit of 1900 W is exceeded by 2250 W.
    With everything running, the load is 4150 W.

    Unplugging just one appliance isn't enough. Here is one choice that works.
    Unplug ALL of these, and check again for the order:

      Appliance  Running  Starting
      Blender      700 W    1400 W
      Griddle     1800 W    1800 W
    """)
}

fn oven_and_lamps(lamps: Size) -> Text {
  "Generator: continuous 1800, surge 2000\nOven: running 1700, starting 1800, no compressor\n"
    + numbered("Lamp", lamps, 100)
}

test "one large appliance is unplugged in place of many small ones" with scenarios {
  file =
    "Generator: continuous 3000, surge 4000\nOven: running 2900, starting 3000, no compressor\n"
      + numbered("Warmer", 7, 500)
  expect_output(file, 1, """
    NOT SAFE in any order.

    The continuous limit of 3000 W is exceeded by 3400 W.
    With everything running, the load is 6400 W.

    The surge limit of 4000 W is exceeded by 2400 W.
    Even in the best order, the load reaches 6400 W
    when Warmer 7 starts with other appliances already running.

    Unplugging just one appliance isn't enough. Here is one choice that works.
    Unplug ALL of these, and check again for the order:

      Appliance  Running  Starting
      Oven        2900 W    3000 W
      Warmer 7     500 W     500 W
    """)
}

test "the shortest list is picked, and the food stays cold" with scenarios {
  file = """
    Generator: continuous 4000, surge 5000
    Griddle: running 1800, starting 1800, no compressor
    Coffee: running 1400, starting 1400, no compressor
    Water heater: running 1440, starting 1440, no compressor
    Exhaust fan: running 600, starting 1800, no compressor
    Lights: running 150, starting 150, no compressor
    Fridge: running 400, starting 1200, compressor
    Freezer: running 500, starting 1500, compressor
    """
  expect_output(file, 1, """
    NOT SAFE in any order.

    The continuous limit of 4000 W is exceeded by 2290 W.
    With everything running, the load is 6290 W.

    The surge limit of 5000 W is exceeded by 3090 W.
    Even in the best order, the load reaches 8090 W
    when Freezer starts just as the compressors that are already on restart.

    Unplugging just one appliance isn't enough. Here is one choice that works.
    Unplug ALL of these, and check again for the order:

      Appliance     Running  Starting
      Griddle        1800 W    1800 W
      Water heater   1440 W    1440 W
    """)
}

test "lists that are as short spare compressors, and then what's earlier in the file"
    with scenarios {
  file = """
    Generator: continuous 3000, surge 5000
    Fridge: running 1000, starting 1200, compressor
    Kettle: running 1000, starting 1000, no compressor
    Toaster: running 1000, starting 1000, no compressor
    Grill: running 1000, starting 1500, no compressor
    Freezer: running 1000, starting 1200, compressor
    """
  expect_output(file, 1, """
    NOT SAFE in any order.

    The continuous limit of 3000 W is exceeded by 2000 W.
    With everything running, the load is 5000 W.

    The surge limit of 5000 W is exceeded by 400 W.
    Even in the best order, the load reaches 5400 W
    when Freezer starts just as the compressors that are already on restart.

    Unplugging just one appliance isn't enough. Here is one choice that works.
    Unplug ALL of these, and check again for the order:

      Appliance  Running  Starting
      Grill       1000 W    1500 W
      Toaster     1000 W    1000 W
    """)
}

test "a truck of 20 appliances gets the shortest list" with scenarios {
  expect_output(oven_and_lamps(19), 1, """
    NOT SAFE in any order.

    The continuous limit of 1800 W is exceeded by 1800 W.
    With everything running, the load is 3600 W.

    The surge limit of 2000 W is exceeded by 1600 W.
    Even in the best order, the load reaches 3600 W
    when Lamp 19 starts with other appliances already running.

    Unplugging just one appliance isn't enough. Here is one choice that works.
    Unplug ALL of these, and check again for the order:

      Appliance  Running  Starting
      Oven        1700 W    1800 W
      Lamp 19      100 W     100 W
    """)
}

test "a truck of 21 appliances keeps each one that fits in its turn" with scenarios {
  expect_output(oven_and_lamps(20), 1, """
    NOT SAFE in any order.

    The continuous limit of 1800 W is exceeded by 1900 W.
    With everything running, the load is 3700 W.

    The surge limit of 2000 W is exceeded by 1700 W.
    Even in the best order, the load reaches 3700 W
    when Lamp 20 starts with other appliances already running.

    Unplugging just one appliance isn't enough. Here is one choice that works.
    Unplug ALL of these, and check again for the order:

      Appliance  Running  Starting
      Lamp 2       100 W     100 W
      Lamp 3       100 W     100 W
      Lamp 4       100 W     100 W
      Lamp 5       100 W     100 W
      Lamp 6       100 W     100 W
      Lamp 7       100 W     100 W
      Lamp 8       100 W     100 W
      Lamp 9       100 W     100 W
      Lamp 10      100 W     100 W
      Lamp 11      100 W     100 W
      Lamp 12      100 W     100 W
      Lamp 13      100 W     100 W
      Lamp 14      100 W     100 W
      Lamp 15      100 W     100 W
      Lamp 16      100 W     100 W
      Lamp 17      100 W     100 W
      Lamp 18      100 W     100 W
      Lamp 19      100 W     100 W
      Lamp 20      100 W     100 W
    """)
}

test "the rest of the day allows for the worst marked restart, and just one at a time"
    with scenarios {
  file = """
    Generator: continuous 3000, surge 4000
    Fridge: running 400, starting 1200, compressor
    Microwave: running 1200, starting 1700, No Compressor,  Restarted  By Hand
    Blender: running 700, starting 1400, no compressor, restarted by hand
    Lights: running 150, starting 150, no compressor
    """
  expect_output(file, 0, """
    SAFE in this order. Let each appliance settle before you switch on the next.

    Step  Switch on            Continuous spare  Surge spare
       1  Blender                        2300 W       2600 W
       2  Microwave                      1100 W       1600 W
       3  Fridge (compressor)             700 W        900 W
       4  Lights                          550 W        750 W
          Rest of the day                 550 W         50 W

    Surge spare is what's left if all the compressors that are on restart at once.
    The rest of the day also allows for one restart by hand at a time.
    """)
}

test "a marked restart may be exactly at the limit, and only the others get a warning"
    with scenarios {
  file = taco_truck(surge: 6650, marked: ["Blender"])
  expect_output(file, 0, """
    SAFE in this order. Let each appliance settle before you switch on the next.

    Step  Switch on             Continuous spare  Surge spare
       1  Exhaust fan                     4400 W       4850 W
       2  Blender                         3700 W       4650 W
       3  Fridge (compressor)             3300 W       4150 W
       4  Freezer (compressor)            2800 W       2650 W
       5  Griddle                         1000 W        850 W
       6  Lights                           850 W        700 W
          Rest of the day                  850 W          0 W

    Surge spare is what's left if all the compressors that are on restart at once.
    The rest of the day also allows for one restart by hand at a time.

    Starting one of these again later could overload the generator.
    Switch off the steps shown, start it, then switch them back on in order:

      Appliance    Over by  Switch off first
      Exhaust fan    500 W  steps 5 to 6
    """)
}

test "refuses a marked appliance whose restart could overload the generator" with scenarios {
  file = taco_truck(marked: ["Blender"])
  expect_output(file, 1, """
    NOT SAFE in any order.

    The surge limit of 6500 W is exceeded by 150 W.
    Even in the best order, the load reaches 6650 W
    when Blender starts again later in the day.

    Unplug any ONE of these, and check again for the order:

      Appliance             Running  Starting
      Exhaust fan             600 W    1800 W
      Blender                 700 W    1400 W
      Fridge (compressor)     400 W    1200 W
      Freezer (compressor)    500 W    1500 W
      Griddle                1800 W    1800 W
      Lights                  150 W     150 W
    """)
}

test "names the first marked restart that peaks, and unplugging it leaves the next" with scenarios {
  file = """
    Generator: continuous 2000, surge 2500
    Fridge: running 400, starting 1200, compressor
    Mixer: running 200, starting 1100, no compressor, restarted by hand
    Blender: running 300, starting 1200, no compressor, restarted by hand
    Slicer: running 200, starting 1000, no compressor, restarted by hand
    Lights: running 150, starting 150, no compressor
    """
  expect_output(file, 1, """
    NOT SAFE in any order.

    The surge limit of 2500 W is exceeded by 450 W.
    Even in the best order, the load reaches 2950 W
    when Mixer starts again later in the day.

    Unplug any ONE of these, and check again for the order:

      Appliance            Running  Starting
      Fridge (compressor)    400 W    1200 W
    """)
}

test "a truck of 21 appliances keeps room for its marked ones to restart" with scenarios {
  file = """
    Generator: continuous 2500, surge 2700
    Blender: running 200, starting 900, no compressor, restarted by hand
    Mixer: running 200, starting 900, no compressor, restarted by hand
    """
  expect_output("{file}\n" + numbered("Lamp", 19, 100), 1, """
    NOT SAFE in any order.

    The surge limit of 2700 W is exceeded by 300 W.
    Even in the best order, the load reaches 3000 W
    when Blender starts again later in the day.

    Unplugging just one appliance isn't enough. Here is one choice that works.
    Unplug ALL of these, and check again for the order:

      Appliance  Running  Starting
      Lamp 17      100 W     100 W
      Lamp 18      100 W     100 W
      Lamp 19      100 W     100 W
    """)
}

test "a warning may switch off what must stay on" with scenarios {
  file = taco_truck(staying: ["Fridge", "Freezer", "Lights"])
  expect_output(file, 0, """
    SAFE in this order. Let each appliance settle before you switch on the next.

    Step  Switch on             Continuous spare  Surge spare
       1  Exhaust fan                     4400 W       4700 W
       2  Blender                         3700 W       4500 W
       3  Fridge (compressor)             3300 W       4000 W
       4  Freezer (compressor)            2800 W       2500 W
       5  Griddle                         1000 W        700 W
       6  Lights                           850 W        550 W
          Rest of the day                  850 W        550 W

    Surge spare is what's left if all the compressors that are on restart at once.

    Starting one of these again later could overload the generator.
    Switch off the steps shown, start it, then switch them back on in order:

      Appliance    Over by  Switch off first
      Exhaust fan    650 W  steps 5 to 6
      Blender        150 W  step 6
    """)
}

test "a file that's missing, or isn't named, exits with 2" with scenarios {
  with_file("Generator: continuous 5000, surge 6500\n", () => {
    expect run_command("other.txt")
      == CommandResult { exit_code: 2, stderr: "loadcheck: other.txt: no such file or folder\n" }
    expect run_command("").exit_code == 2
  })
}

test "the help shows each field" with scenarios {
  with_file("", () => {
    CommandResult { exit_code, stdout: help, stderr } = run_command("--help")
    expect exit_code == 0 and stderr == ""
    expect help.starts_with("usage: loadcheck FILE\n") and help.ends_with("\n  -h, --help\n")
    expect help.contains("compressor, restarted by hand")
    expect help.contains("compressor, must stay on")
  })
}

test "lost output exits with 3" with scenarios {
  with_file(taco_truck(), () => {
    process = start_command("truck.txt")
    process.close_output()
    expect process.wait_for_exit(1m) == 3
  })
}

test "lost help exits with 3" with scenarios {
  arguments = each("--help", "-h", "truck.txt --help")
  with_file("", () => {
    process = start_command(arguments)
    process.close_output()
    expect process.wait_for_exit(1m) == 3
  })
}
