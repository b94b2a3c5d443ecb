// What the command says of a file that has a mistake.
import server/scenarios { CommandResult, run_command }
import ../main { with_file }
import ./tacos { taco_truck }

const joined_lines = "this looks like two lines run together, so give each a line of its own"

const crossed_out =
  "this could be a name or a comment. To leave it out, begin the line with # and a space"

fn expect_mistake(contents: Str, line: Int, message: Str) {
  with_file(contents, () => {
    expect run_command("truck.txt")
      == CommandResult { exit_code: 2, stderr: "loadcheck: truck.txt, line {line}: {message}\n" }
  })
}

test "a mistake exits with 2, and gets no verdict" with scenarios {
  message = "the surge limit can't be below the continuous limit"
  expect_mistake("\nGenerator: continuous 2, surge 1", 2, message)
}

test "a mistake that's on no one line has no line number" with scenarios {
  with_file("Fan: running 1, starting 1, no compressor", () => {
    expect run_command("truck.txt") == CommandResult {
      exit_code: 2,
      stderr: "loadcheck: truck.txt: "
        + "there's no line like \"Generator: continuous 5000, surge 6500\"\n",
    }
  })
}

test "only the first mistake is reported" with scenarios {
  file = """
    Generator: continuous 5000, surge 6500
    Freezer: running 500, starting 1,500, compressor
    Fridge: running 1200, starting 400, compressor
    """
  expect_mistake(file, 2, "write watts as a whole number, with only digits, like 1500")
}

test "starting watts can't be below running watts" with scenarios {
  file = """
    Generator: continuous 5000, surge 6500
    Lights: running 150, starting 150, no compressor
    Fridge: running 1200, starting 400, compressor
    """
  expect_mistake(file, 3, "starting watts can't be below running watts, since they include them")
}

test "a second generator is pointed out, counting the blank lines before it" with scenarios {
  file = """
    Generator: continuous 5000, surge 6500
    Lights: running 150, starting 150, no compressor

    Generator: continuous 3000, surge 3500
    """
  expect_mistake(file, 4, "the generator is already listed")
}

test "a compressor can't be marked" with scenarios {
  file = """
    Generator: continuous 5000, surge 6500
    Lights: running 150, starting 150, no compressor
    Fridge: running 400, starting 1200, compressor, restarted by hand
    """
  message = "a compressor's restarts are already counted, so leave out \", restarted by hand\""
  expect_mistake(file, 3, message)
}

test "\"must stay on\" has to be the last field" with scenarios {
  file = """
    Generator: continuous 5000, surge 6500
    Fridge: running 400, starting 1200, compressor
    Freezer: running 500, starting 1500, compressor
    Griddle: running 1800, starting 1800, no compressor
    Exhaust fan: running 600, starting 1800, no compressor
    Blender: running 700, starting 1400, no compressor, must stay on, restarted by hand
    Lights: running 150, starting 150, no compressor
    """
  message = "an appliance's line has to end with \"compressor\", "
    + "\"no compressor\" or \"no compressor, restarted by hand\", after a comma. "
    + "Only \", must stay on\" may follow that, once"
  expect_mistake(file, 6, message)
}

test "a name can't pass for the compressor label" with scenarios {
  line = "Fridge (compressor): running 400, starting 1200, no compressor"
  file = taco_truck(surge: 5500, retyped: ("Fridge", line))
  message = "the name says \"(compressor)\", but the line says \"no compressor\". "
    + "The two disagree, so change the one that's wrong"
  expect_mistake(file, 4, message)
}

test "the mark before the colon gets no verdict" with scenarios {
  line = "Blender, restarted by hand: running 700, starting 1400, no compressor"
  file = taco_truck(retyped: ("Blender", line))
  expect_mistake(file, 8, "\"restarted by hand\" belongs at the end of the line, not in the name")
}

test "\"must stay on\" before the colon gets no verdict" with scenarios {
  name = each("Fridge, must stay on", "Fridge (MUST  Stay On) by the door")
  file = """
    Generator: continuous 1000, surge 2000
    Griddle: running 900, starting 900, no compressor
    {name}: running 400, starting 1200, compressor
    """
  expect_mistake(file, 3, "\"must stay on\" belongs at the end of the line, not in the name")
}

test "a name repeated in Turkish capitals gets no verdict" with scenarios {
  (first, second) = each(
    ("Buzdolabı", "BUZDOLABI"),
    ("İçecek dolabı", "içecek dolabı"),
    ("İçecek dolabı", "içecek DOLABI"),
  )
  file = """
    Generator: continuous 1000, surge 2000
    {first}: running 400, starting 1200, compressor
    {second}: running 400, starting 1200, compressor
    """
  expect_mistake(file, 3, "this name is already listed, so give each appliance a name of its own")
}

test "a lost line break gets no verdict" with scenarios {
  next = each(
    "Lights: running 1, starting 1, no compressor",
    "# old: running 300, starting 900, compressor",
  )
  file = """
    Generator: continuous 5000, surge 6500
    Fridge: running 400, starting 9200, compressor {next}
    """
  expect_mistake(file, 2, joined_lines)
}

test "a marked line that has run into a comment gets no verdict" with scenarios {
  file = """
    Generator: continuous 5000, surge 6500
    # Fridge: running 400, starting 1200, compressor Blender: running 700, starting 1400, no compressor, restarted by hand
    Lights: running 150, starting 150, no compressor
    """
  expect_mistake(file, 2, joined_lines)
}

test "a line with no punctuation can't hide in the next appliance's name" with scenarios {
  file = """
    Generator: continuous 5000, surge 6500
    Fridge running 400 starting 9200 compressor Lights: running 1, starting 1, no compressor
    """
  expect_mistake(file, 2, joined_lines)
}

test "a line that's crossed out the wrong way gets no verdict" with scenarios {
  mark = each("#", "## ", "// ")
  file = """
    Generator: continuous 5000, surge 6500
    {mark}Fridge: running 400, starting 9200, compressor
    Lights: running 150, starting 150, no compressor
    """
  expect_mistake(file, 2, crossed_out)
}

test "the line that's crossed out is pointed out, and not a numbered name" with scenarios {
  file = """
    Generator: continuous 5000, surge 6500
    #2 fryer: running 1500, starting 1500, no compressor
    Lights: running 150, starting 150, no compressor
    // Fridge: running 400, starting 1200, compressor
    """
  expect_mistake(file, 4, crossed_out)
}
