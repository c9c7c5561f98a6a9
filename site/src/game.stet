// The verse that's open, and what has been built for it.
import ./grid { Cell, Plot }
import ./song { arrange }
import ./verses { verses }

pub var verse_index = 0
pub var village = verses[0].start

pub live verse = verses[@verse_index]
pub live song = arrange(@village.plots, @verse.tune)

// Fails with a Refusal if the rules of building don't allow it.
pub fn build(cell: Cell, plot: Plot) { @village.build(cell, plot) }
