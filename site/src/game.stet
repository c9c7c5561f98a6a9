// The verse that's open, and what has been built for it.
import ./grid { Cell, Plot }
import ./verses { verses }

pub var verse_index = 0
pub var village = verses[0].start

pub live verse = verses[@verse_index]

// Fails with a Refusal if the rules of building don't allow it.
pub fn build(cell: Cell, plot: Plot) { @village.build(cell, plot) }
