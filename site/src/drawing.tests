test "a map that's written reads back the same" (plots: Plots) {
  expect read_plots(write_plots(plots)) == plots
}

test "a drawing of the wrong size, or with an unknown mark, isn't read" {
  expect read_plots(".".repeat(each(0, 76, 78))) is none
  expect read_plots("z" + ".".repeat(76)) is none
}

test "land that's written reads back the same" (land: Land) {
  expect read_land(write_land(land)) == land
}

test "land of the wrong size, or with something built on it, isn't read" {
  expect read_land("~".repeat(each(0, 76, 78))) is none
  expect read_land(each("=", "a", " ") + ".".repeat(76)) is none
}
