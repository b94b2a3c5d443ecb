import ./samples { compressor, generator, marked, plain }

test "a restart that's exactly at the limit gets no warning" {
  order = [plain("blender", 100, 500), compressor("fridge", 200, 900)]
  expect warnings(order, generator(300, 1400)).is_empty()
  expect warnings(order, generator(300, 1399)) == [Warning { at: 0, over_by: 1, first_off: 1 }]
}

test "a step that draws nothing is switched off only if one before it has to be" {
  order = [plain("fan", 1, 5), plain("a", 0, 0), plain("b", 2, 2), plain("c", 0, 0)]
  expect warnings(order, generator(3, 5)) == [Warning { at: 0, over_by: 2, first_off: 2 }]
}

test "the steps to switch off may be marked, or have warnings of their own" {
  order = [plain("fan", 1, 10), plain("mixer", 2, 9), marked("blender", 3, 4)]
  expect warnings(order, generator(6, 10))
    == [Warning { at: 0, over_by: 5, first_off: 1 }, Warning { at: 1, over_by: 3, first_off: 2 }]
}

test "the largest watts are exact" {
  most = Int.max_value()
  order = [plain("a", 0, most), compressor("b", 0, most)]
  expect warnings(order, generator(0, most)) == [Warning { at: 0, over_by: most, first_off: 1 }]
}
