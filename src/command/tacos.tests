// The taco truck from README.md, and variations on it.
const example: [u8] = embed "../../examples/tacos.txt"

// The example's file with these limits. `marked` and `staying` name the appliances that get those
// fields, and `retyped` gives an appliance's name and the line that takes the place of its own.
pub fn taco_truck(
  continuous: Int = 5000,
  surge: Int = 6500,
  marked: [Str] = [],
  staying: [Str] = [],
  retyped: (Str, Str)? = none,
) -> Text {
  var file = ""
  for line in example.utf8_lossy().lines() {
    name = line.cut(':').0
    file += if retyped is some((old_name, new_line)) and old_name == name { new_line } else { line }
    if marked.has(name) { file += ", restarted by hand" }
    if staying.has(name) { file += ", must stay on" }
    file += "\n"
  }

  file.replace("continuous 5000, surge 6500", "continuous {continuous}, surge {surge}")
}
