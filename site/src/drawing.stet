// A map written as text, with a character for each square. Verses, saves and links all use it.
//
//     .  grass     ~  water     ^  a tree     +  a lane     =  a lane over water     *  an arch
//
// A cottage is its singer's initial. In a verse, a capital marks someone who lives there already.
import ./grid { Plot, Plots, bare_plots, cell_count }
import ./singers { Singer }
import ./village { Ground, Land }

// The marks for the squares, in order, without the spaces and line breaks between them.
pub fn marks_of(drawing: Str) -> List<u8> { drawing.bytes.filter(mark => not mark.is_space()) }

pub fn ground_of(mark: u8) -> Ground {
  match mark {
    '~' | '=' => :water
    '^' => :tree
    else => :grass
  }
}

pub fn read_plots(drawing: Str) -> Plots? {
  claim every plots: Plots {
    if drawing.bytes == plots.map(mark_of) { result == plots }
  }

  marks = marks_of(drawing.lower_ascii())
  if marks.size != cell_count { return none }
  var plots = bare_plots
  for cell, mark in marks { plots[cell] = try plot_of(mark) }
  plots
}

pub fn write_plots(plots: Plots) -> Text {
  claim result.bytes == plots.map(mark_of)

  plots.map(plot => "{Char(mark_of(plot))}").join("")
}

// Every change to a village is saved as text and read back, so this has to lose nothing.
pub proof fn reads_back(plots: Plots) { claim read_plots(write_plots(plots)) == plots }

// The green's land is written apart from what's built on it, which older saves and links have
// alone.
pub fn read_land(drawing: Str) -> Land? {
  claim every land: Land {
    if drawing.bytes == land.map(ground_mark) { result == land }
  }

  if drawing.size != cell_count or not drawing.bytes.all(mark => mark is '.' | '~' | '^') {
    return none
  }

  var land = [Ground.grass; cell_count]
  for cell in 0..cell_count { land[cell] = ground_of(drawing[cell]) }
  land
}

pub fn write_land(land: Land) -> Text {
  claim result.bytes == land.map(ground_mark)

  land.map(ground => "{Char(ground_mark(ground))}").join("")
}

table ground_mark(ground: Ground) -> u8 {
  :grass => '.'
  :water => '~'
  :tree  => '^'
}

fn plot_of(mark: u8) -> Plot? {
  match mark {
    '.' | '~' | '^' => :empty
    '+' | '=' => :lane
    '*' => :arch
    else => :cottage(try Singer.all.first_where(singer => singer.name[0] == mark))
  }
}

fn mark_of(plot: Plot) -> u8 {
  match plot {
    :empty => '.'
    :lane => '+'
    :arch => '*'
    :cottage(singer) => singer.name[0]
  }
}
