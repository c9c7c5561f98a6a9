// A snapshot of the green, packed into a few hundred letters that fit in a link.
import codec
import json { Json }

import ./composition { Composition, fits_as_title, longest_words, most_notes }
import ./drawing { read_land, read_plots, write_land, write_plots }
import ./singers { Singer }
import ./snapshot { Snapshot, housed }
import ./tune { parse_tune }
import ./verses { green }
import ./village { Site, Village }

// A link from before land could be shaped has none.
data Packed { map: Text, composition: Composition, land: Text? = none, roses: List<Singer> = [] }

Packed is Json

pub fn pack(made: Snapshot) -> Text {
  packed = Packed {
    map: write_plots(made.village.plots),
    composition: made.composition,
    land: write_land(made.village.site.ground),
    roses: made.roses,
  }

  codec.base64_url(json.encode(packed))
}

// Anyone can write a link, so this takes only what could have been built and composed here.
pub fn unpack(code: Str) -> Snapshot? {
  claim if result is some(made) {
    made.village.site == Site { ..green.start.site, ground: made.village.site.ground }
  }

  bytes = try codec.from_base64_exact(code, codec.base64_url_safe)
  Packed { map, composition, land, roses } = try json.try_decode<Packed>(try bytes.utf8())
  tune = try parse_tune(composition.melody, composition.words)
  if tune.size > most_notes or composition.words.char_count() > longest_words { return none }
  if not fits_as_title(composition.title) { return none }
  ground = if land is some(drawing) { try read_land(drawing) } else { green.start.site.ground }
  site = Site { ..green.start.site, ground }
  village = Village(site, try read_plots(map)) catch _ { return none }
  marked = housed(village.plots, roses)
  if marked.size != roses.size { return none }
  Snapshot { village, composition, roses: marked }
}
