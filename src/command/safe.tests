// SAFE answers, word for word.
import server/scenarios
import ../main { expect_output }
import ./tacos { taco_truck }

test "prints a safe order, with the spare capacity at each step" with scenarios {
  expect_output(taco_truck(), 0, """
    SAFE in this order. Let each appliance settle before you switch on the next.

    Step  Switch on             Continuous spare  Surge spare
       1  Exhaust fan                     4400 W       4700 W
       2  Blender                         3700 W       4500 W
       3  Fridge (compressor)             3300 W       4000 W
       4  Freezer (compressor)            2800 W       2500 W
       5  Griddle                         1000 W        700 W
       6  Lights                           850 W        550 W
          Rest of the day                  850 W        550 W

    Surge spare is what's left if all the compressors that are on restart at once.

    Starting one of these again later could overload the generator.
    Switch off the steps shown, start it, then switch them back on in order:

      Appliance    Over by  Switch off first
      Exhaust fan    650 W  steps 5 to 6
      Blender        150 W  step 6
    """)
}

test "a truck with no appliances is safe" with scenarios {
  expect_output("Generator: continuous 1, surge 1", 0, "There are no appliances to switch on.")
}

test "the rest of the day allows for the worst marked restart, and just one at a time"
    with scenarios {
  file = """
    Generator: continuous 3000, surge 4000
    Fridge: running 400, starting 1200, compressor
    Microwave: running 1200, starting 1700, No Compressor,  Restarted  By Hand
    Blender: running 700, starting 1400, no compressor, restarted by hand
    Lights: running 150, starting 150, no compressor
    """
  expect_output(file, 0, """
    SAFE in this order. Let each appliance settle before you switch on the next.

    Step  Switch on            Continuous spare  Surge spare
       1  Blender                        2300 W       2600 W
       2  Microwave                      1100 W       1600 W
       3  Fridge (compressor)             700 W        900 W
       4  Lights                          550 W        750 W
          Rest of the day                 550 W         50 W

    Surge spare is what's left if all the compressors that are on restart at once.
    The rest of the day also allows for one restart by hand at a time.
    """)
}

test "a marked restart may be exactly at the limit, and only the others get a warning"
    with scenarios {
  file = taco_truck(surge: 6650, marked: ["Blender"])
  expect_output(file, 0, """
    SAFE in this order. Let each appliance settle before you switch on the next.

    Step  Switch on             Continuous spare  Surge spare
       1  Exhaust fan                     4400 W       4850 W
       2  Blender                         3700 W       4650 W
       3  Fridge (compressor)             3300 W       4150 W
       4  Freezer (compressor)            2800 W       2650 W
       5  Griddle                         1000 W        850 W
       6  Lights                           850 W        700 W
          Rest of the day                  850 W          0 W

    Surge spare is what's left if all the compressors that are on restart at once.
    The rest of the day also allows for one restart by hand at a time.

    Starting one of these again later could overload the generator.
    Switch off the steps shown, start it, then switch them back on in order:

      Appliance    Over by  Switch off first
      Exhaust fan    500 W  steps 5 to 6
    """)
}

test "a warning may switch off what must stay on" with scenarios {
  file = taco_truck(staying: ["Fridge", "Freezer", "Lights"])
  expect_output(file, 0, """
    SAFE in this order. Let each appliance settle before you switch on the next.

    Step  Switch on             Continuous spare  Surge spare
       1  Exhaust fan                     4400 W       4700 W
       2  Blender                         3700 W       4500 W
       3  Fridge (compressor)             3300 W       4000 W
       4  Freezer (compressor)            2800 W       2500 W
       5  Griddle                         1000 W        700 W
       6  Lights                           850 W        550 W
          Rest of the day                  850 W        550 W

    Surge spare is what's left if all the compressors that are on restart at once.

    Starting one of these again later could overload the generator.
    Switch off the steps shown, start it, then switch them back on in order:

      Appliance    Over by  Switch off first
      Exhaust fan    650 W  steps 5 to 6
      Blender        150 W  step 6
    """)
}
