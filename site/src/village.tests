import ./grid { bare_plots }

// Ada lives at A1. There's a tree at E1 and water at F1.
fn hamlet() -> Village {
  var ground = [Ground.grass; cell_count], plots = bare_plots
  ground[4] = :tree
  ground[5] = :water
  plots[0] = :cottage(:ada)
  site = Site { ground, residents: [(:ada, 0)], newcomers: [:bram, :cleo], lanes: 2, arches: 1 }
  Village(site, plots) catch _ { panic("the hamlet keeps the rules") }
}

test "each rule of building has its own refusal" {
  village = hamlet()
  expect village.refusal(4, :lane) == :tree_in_the_way
  expect village.refusal(5, each(Plot.arch, Plot.cottage(:bram))) == :too_wet
  expect village.refusal(5, :lane) is none
  expect village.refusal(each(1, 11, 12), :cottage(:bram)) == :no_garden
  expect village.refusal(2, :cottage(:bram)) is none
  expect village.refusal(0, :empty) == :rooted(:ada)
  expect village.refusal(30, :cottage(:ada)) == :rooted(:ada)
  expect village.refusal(30, :cottage(:dov)) == :stranger(:dov)
}

test "lanes and arches run out, and come back when they're built over" {
  var village = hamlet()
  village.build(1, :lane)
  village.build(2, :lane)
  expect village.build(3, :lane) fails Refusal.no_lanes_left
  village.build(2, :arch)
  expect village.lanes_left() == 1 and village.arches_left() == 0
  expect village.build(3, :arch) fails Refusal.no_arches_left
}

test "a singer can move next door, or swap with another" {
  var village = hamlet()
  village.build(30, :cottage(:bram))
  village.build(31, :cottage(:bram))
  expect village.plots[30] == :empty

  village.build(60, :cottage(:cleo))
  village.build(60, :cottage(:bram))
  expect home_of(village.plots, :bram) == 60 and home_of(village.plots, :cleo) == 31
}
