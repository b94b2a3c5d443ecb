// What the command makes of a file that's oddly written, but has no mistake.
import server/scenarios { CommandResult, run_command }
import ../main { expect_output, with_file }

test "a file from Windows, in any case and spacing, may end with its generator" with scenarios {
  file = "\u{feff}# Saturday\r\n\r\n"
    + "Fridge:\tRUNNING 400 ,Starting  1200, Compressor\r\n"
    + "Roof: fan: running 600, starting 1800, NO COMPRESSOR\r\n"
    + "generator: Continuous 1000, Surge 3000"
  expect_output(file, 0, """
    SAFE in this order. Let each appliance settle before you switch on the next.

    Step  Switch on            Continuous spare  Surge spare
       1  Roof: fan                       400 W       1200 W
       2  Fridge (compressor)               0 W       1200 W
          Rest of the day                   0 W       1200 W

    Surge spare is what's left if all the compressors that are on restart at once.
    """)
}

test "names that only resemble a field or the label are printed as typed" with scenarios {
  file = """
    Generator: continuous 3000, surge 4500
    Air compressor: running 500, starting 1500, no compressor
    Fan (no compressor): running 200, starting 500, no compressor
    Freezer (compressor): running 500, starting 1500, compressor
    Buzdolabı, always on: running 400, starting 1200, compressor
    # The freezer must stay on, and the fan is restarted by hand.
    """
  expect_output(file, 0, """
    SAFE in this order. Let each appliance settle before you switch on the next.

    Step  Switch on                          Continuous spare  Surge spare
       1  Air compressor                               2500 W       3000 W
       2  Fan (no compressor)                          2300 W       3500 W
       3  Freezer (compressor) (compressor)            1800 W       2300 W
       4  Buzdolabı, always on (compressor)            1400 W       1100 W
          Rest of the day                              1400 W       1100 W

    Surge spare is what's left if all the compressors that are on restart at once.
    """)
}

test "a name may begin with # and a digit, or have # or // further in" with scenarios {
  file = """
    Generator: continuous 5000, surge 6500
    #2 fryer: running 1500, starting 1500, no compressor
    Fridge #1: running 400, starting 1200, compressor
    Mixer 1//2: running 300, starting 900, no compressor
    """
  expect_output(file, 0, """
    SAFE in this order. Let each appliance settle before you switch on the next.

    Step  Switch on               Continuous spare  Surge spare
       1  Mixer 1//2                        4700 W       5600 W
       2  #2 fryer                          3200 W       4700 W
       3  Fridge #1 (compressor)            2800 W       3500 W
          Rest of the day                   2800 W       3500 W

    Surge spare is what's left if all the compressors that are on restart at once.
    """)
}

test "a line counts once, even if its name has a quantity or begins with ;" with scenarios {
  file = """
    Generator: continuous 2200, surge 3000
    2 x Fridge: running 400, starting 1200, compressor
    ; Griddle: running 1800, starting 1800, no compressor
    """
  expect_output(file, 0, """
    SAFE in this order. Let each appliance settle before you switch on the next.

    Step  Switch on                Continuous spare  Surge spare
       1  2 x Fridge (compressor)            1800 W       1800 W
       2  ; Griddle                             0 W          0 W
          Rest of the day                       0 W          0 W

    Surge spare is what's left if all the compressors that are on restart at once.
    """)
}

test "an appliance in a comment isn't counted, and the owner is told so" with scenarios {
  file = """
    Generator: continuous 5000, surge 6500
    # Cold things Fridge: running 400, starting 9200, compressor
    """
  with_file(file, () => {
    expect run_command("truck.txt") == CommandResult {
      stdout: "There are no appliances to switch on.\n",
      stderr: "loadcheck: truck.txt, line 2: this is a comment, so the watts in it aren't counted\n",
    }
  })
}

test "an appliance is left out, even if its # has a no-break space or a byte-order mark"
    with scenarios {
  mark = each("# ", "#\u{a0}", "\u{feff}# ")
  file = """
    Generator: continuous 5000, surge 6500
    {mark}Fridge: running 400, starting 9200, compressor
    """
  with_file(file, () => {
    expect run_command("truck.txt") == CommandResult {
      stdout: "There are no appliances to switch on.\n",
      stderr: "loadcheck: truck.txt, line 2: this is a comment, so the watts in it aren't counted\n",
    }
  })
}
