// What has been built on a site, and the rules of building.
import ./grid { Cell, Plot, Plots, cell_count, home_of, touch }
import ./singers { Singer }

pub type Ground = grass | water | tree
pub type Land = [Ground; cell_count]

// The land, who lives there already, who is waiting for a cottage, and what there is to build with.
pub data Site {
  ground: Land,
  residents: List<(Singer, Cell)>,
  newcomers: List<Singer>,
  lanes: Int,
  arches: Int,
}

pub type Refusal =
  | tree_in_the_way
  | too_wet
  | no_garden
  | no_lanes_left
  | no_arches_left
  | rooted(Singer)
  | stranger(Singer)
  | second_home(Singer)

pub type Village { pub readonly site: Site, pub readonly plots: Plots }
  claim is_lawful(@site, @plots)

pub spec fn is_lawful(site: Site, plots: [Plot]) -> Bool {
  require plots.size == cell_count

  plots.count(plot => plot == :lane) <= site.lanes
    and plots.count(plot => plot == :arch) <= site.arches
    and (every resident in site.residents { plots[resident.1] == :cottage(resident.0) })
    and (every cell: Cell { suits(site.ground[cell], plots[cell]) })
    and every cell: Cell {
      if plots[cell] is :cottage(singer) { is_fit_home(site, plots, cell, singer) }
    }
}

// Nothing is built on a tree, and only a lane crosses water.
spec fn suits(ground: Ground, plot: Plot) -> Bool {
  plot == :empty or ground == :grass or (ground == :water and plot == :lane)
}

// The singer belongs here and has no other cottage, and this one has room for a garden.
spec fn is_fit_home(site: Site, plots: [Plot], home: Cell, singer: Singer) -> Bool {
  require plots.size == cell_count

  (site.newcomers.has(singer) or site.is_resident(singer)) and every cell: Cell {
    if cell != home and plots[cell] is :cottage(other) { other != singer and not touch(home, cell) }
  }
}

// Fails with a Refusal, unless these plots keep every rule of building.
pub fn Village.new(take site: Site, plots: Plots) -> Village {
  claim succeeds == is_lawful(site, plots)
  claim if succeeds { result.plots == plots and result.site == site }

  for (singer, cell) in site.residents {
    if plots[cell] != :cottage(singer) { fail Refusal.rooted(singer) }
  }

  for cell in 0..cell_count { check_ground(site.ground[cell], plots[cell]) }
  for cell in 0..cell_count {
    if plots[cell] is :cottage(singer) { check_cottage(site, plots, cell, singer) }
  }

  if plots.count(plot => plot == :lane) > site.lanes { fail Refusal.no_lanes_left }
  if plots.count(plot => plot == :arch) > site.arches { fail Refusal.no_arches_left }
  Village { site, plots }
}

fn check_ground(ground: Ground, plot: Plot) {
  claim succeeds == suits(ground, plot)

  if ground == :tree and plot != :empty { fail Refusal.tree_in_the_way }
  if ground == :water and plot is :arch | :cottage(_) { fail Refusal.too_wet }
}

fn check_cottage(site: Site, plots: Plots, home: Cell, singer: Singer) {
  claim succeeds == is_fit_home(site, plots, home, singer)

  if not site.newcomers.has(singer) and not site.is_resident(singer) {
    fail Refusal.stranger(singer)
  }

  for cell in 0..cell_count {
    if cell == home { continue }
    if plots[cell] == :cottage(singer) { fail Refusal.second_home(singer) }
    if plots[cell] is :cottage(_) and touch(home, cell) { fail Refusal.no_garden }
  }
}

// Puts `plot` in place of whatever is on a square. Someone who has a cottage moves house, and if
// that's into another's, the two swap.
pub fn Village.build(edit self, cell: Cell, plot: Plot) {
  spec wanted = with_built(old @plots, cell, plot)
  claim succeeds == is_lawful(old @site, wanted)
  claim if fails { identical(self, old self) } else { @plots == wanted and @site == old @site }

  // Whatever building means, nothing is lost that the player didn't build over.
  claim every other: Cell {
    if other != cell {
      match old @plots[other] {
        :cottage(singer) => @plots.has(:cottage(singer))
        else => @plots[other] == old @plots[other]
      }
    }
  }

  var plots = copy @plots
  if plot is :cottage(singer) and home_of(plots, singer) is some(old_home) {
    plots[old_home] = if plots[cell] is :cottage(other) { :cottage(other) } else { :empty }
  }

  plots[cell] = plot
  self = Village(copy @site, plots)
}

// The map that the player asks for by building `plot` on a square, whether or not it's lawful.
spec fn with_built(plots: Plots, cell: Cell, plot: Plot) -> [Plot] {
  range_list(0, cell_count).map(other => if other == cell {
    plot
  } else if plot is :cottage(_) and plots[other] == plot {
    if plots[cell] is :cottage(_) { plots[cell] } else { :empty }
  } else {
    plots[other]
  })
}

// Why `plot` can't be built on a square, or none if it can.
pub fn Village.refusal(self, cell: Cell, plot: Plot) -> Refusal? {
  claim (result is none) == is_lawful(@site, with_built(@plots, cell, plot))

  var trial = copy self
  trial.build(cell, plot) catch refusal { return refusal }
  none
}

// Changes the ground under a square, and leaves all that's built as it is.
pub fn Village.shape(edit self, cell: Cell, ground: Ground) {
  claim succeeds == suits(ground, old @plots[cell])
  claim if fails { identical(self, old self) } else { @site.ground[cell] == ground }
  claim @plots == old @plots and @site == Site { ..old @site, ground: @site.ground }
  claim every other: Cell {
    if other != cell { @site.ground[other] == old @site.ground[other] }
  }

  var site = copy @site
  site.ground[cell] = ground
  self = Village(site, @plots)
}

pub fn Village.can_shape(self, cell: Cell, ground: Ground) -> Bool {
  check_ground(ground, @plots[cell]) catch _ { return false }
  true
}

pub fn Village.lanes_laid(self) -> Int { @plots.count(plot => plot == :lane) }
pub fn Village.lanes_left(self) -> Int { @site.lanes - @lanes_laid() }
pub fn Village.arches_left(self) -> Int { @site.arches - @plots.count(plot => plot == :arch) }

pub fn Site.is_resident(self, singer: Singer) -> Bool {
  claim result == any cell: Cell { @residents.has((singer, cell)) }

  @residents.any(((resident, _)) => resident == singer)
}

// Everyone who lives here, or could.
pub fn Site.singers(self) -> List<Singer> {
  Singer.all.filter(singer => @newcomers.has(singer) or @is_resident(singer))
}
