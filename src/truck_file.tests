// The format as a whole. Names, comments and lost line breaks each have a file in reading/.
import ./model
import ./reading/lines { BadLine, Line, appliances_in, generator_line, look_alikes }
import ./samples { compressor, file_for, marked, plain, staying }

test "a truck reads back as it was written" (small: model.SmallTruck) {
  expect parse(file_for(small.truck())).truck == small.truck()
}

test "case, spacing, comments, Windows line endings and the generator's place don't matter" {
  text = "\u{feff}# Tacos\r\n\r\n#\r\n Café: left :\tRunning\t1,starting  02 , COMPRESSOR \r\n"
    + "generator:continuous 3,surge 3"
  expect parse(text).truck
    == Truck { generator: samples.generator(3, 3), appliances: [compressor("Café: left", 1, 2)] }
}

test "an appliance may be marked, in any case and with any spacing" {
  ending = each(", restarted by hand", " ,RESTARTED\tBy  hand \r", ",\u{a0}Restarted by Hand")
  expect appliances_in("a: running 1, starting 2, no compressor{ending}") == [marked("a", 1, 2)]
}

test "any appliance may have to stay on, in any case and with any spacing" {
  (kind, appliance) = each(
    ("compressor", compressor("a", 1, 2)),
    ("no compressor", plain("a", 1, 2)),
    ("no compressor, restarted by hand", marked("a", 1, 2)),
  )
  ending = each(", must stay on", " ,MUST\tStay  on \r", ",\u{a0}Must stay On")
  expect appliances_in("a: running 1, starting 2, {kind}{ending}") == [staying(appliance)]
}

test "watts go from zero to the largest Int" {
  expect appliances_in("a: running 0, starting 9223372036854775807, compressor")
    == [compressor("a", 0, Int.max_value())]
}

test "a mistake is reported with its line" {
  bad = each(BadLine.all)
  expect appliances_in(bad.text) fails Mistake { line: 2, problem: bad.problem }
}

expect parse("") fails Mistake { line: none, problem: :no_generator }
expect parse(['\n', 0xff]) fails Mistake { line: 2, problem: :not_utf8 }

// All that's read from a file, but for how its names are typed.
fn meaning(contents: Str) -> Text {
  reading = parse(contents) catch mistake { return "line {mistake.line else 0}: {mistake.problem}" }
  loads = reading.truck.appliances.map(
    each => (each.running, each.starting, each.has_compressor, each.is_marked, each.must_stay_on)
  )
  "{reading.truck.generator} {loads} {reading.comments_with_watts}"
}

test "lines that look the same mean the same" {
  above = each("", generator_line) + "Big fan: running 1, starting 2, no compressor\n"
  line = each(
    Line.all.map(row => "{row.text}") + BadLine.all.map(row => "{row.text}") + [
      "Generator: continuous 10, surge 20",
      "Big fan: running 30, starting 40, compressor",
      "Oven: running 30 Grill: running 1, starting 2, no compressor",
    ]
  )

  for retyped in look_alikes(line) {
    expect meaning("{above}{retyped}") == meaning("{above}{line}")
  }
}

test "one damaged byte never makes an appliance or one of its fields vanish" {
  ending = each("\n", "\r\n")
  lines: List<Text> = [
    "Fridge: running 1, starting 2, compressor",
    "Generator: continuous 10, surge 20",
    "Fan: running 3, starting 4, no compressor",
    "Blender: running 7, starting 8, no compressor, restarted by hand",
    "Freezer: running 5, starting 6, compressor",
    "Till: running 0, starting 0, no compressor, must stay on",
  ]
  file = concat([lines.join(ending), ending])

  for at in 0..file.size {
    var damaged: List<List<u8>> = [file[..at] + file[at + 1..]]
    for byte in 0..=255 { damaged.push(file[..at] + [u8(byte)] + file[at + 1..]) }

    for contents in damaged {
      reading = parse(contents) catch _ { continue }
      found = reading.truck.appliances
      expect found.map(each => each.has_compressor) == [true, false, false, true, false]
      expect found.map(each => each.is_marked) == [false, false, true, false, false]
      expect found.map(each => each.must_stay_on) == [false, false, false, false, true]
    }
  }
}
