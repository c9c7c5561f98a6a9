// How each singer looks.
import ./singers { Singer }

type Hair = bun | beard | bob | cap | curls | tuft | plaits

table Looks | roof: Literal | skin: Literal | hair_color: Literal | hair: Hair {
  ada       | "#b5533f"     | "#f0c5a0"     | "#d9d6d0"           | :bun
  bram      | "#4f6fa6"     | "#c98d62"     | "#3b2a24"           | :beard
  cleo      | "#96578f"     | "#8a5a3c"     | "#211a1f"           | :curls
  dov       | "#9a7432"     | "#edbf98"     | "#3f5f8f"           | :cap
  edie      | "#b05470"     | "#f6d3b5"     | "#c8602f"           | :plaits
  finn      | "#37808a"     | "#f3cba8"     | "#e0b04e"           | :tuft
  greta     | "#6f7f37"     | "#dba57c"     | "#5a3826"           | :bob
  hugo      | "#a8612c"     | "#e8b690"     | "#e4e0d8"           | :beard
  ivy       | "#6a5fb0"     | "#6f4630"     | "#1c171c"           | :bun
  jun       | "#5d7488"     | "#eec9a0"     | "#1f1d26"           | :bob
  kit       | "#a3424f"     | "#a9714a"     | "#4c8a5c"           | :cap
  lark      | "#3f7fb3"     | "#f1c7a6"     | "#8c4a2c"           | :curls
}

fn looks_of(singer: Singer) -> Looks {
  Looks.from_name(singer.name) else panic("every singer has looks")
}

pub fn roof_color(singer: Singer) -> Literal { looks_of(singer).roof }

// A face for use outside the map.
pub view Portrait(singer: Singer, is_singing: Bool = false) {
  <svg
    class="portrait"
    viewBox="-20 -21 40 40"
    aria-hidden="true"
    style.background-color={roof_color(singer)}
  >
    <Face singer={singer} is_singing={is_singing}/>
  </svg>
}

// A face about 36 units across, centered on the origin.
pub view Face(singer: Singer, is_singing: Bool) {
  looks = looks_of(singer)

  <path fill={looks.hair_color} d={hair_behind(looks.hair)}/>
  <circle fill={looks.skin} cy="1" r="12"/>
  <path fill={looks.hair_color} d={hair_in_front(looks.hair)}/>
  <path class="cheeks" d="M -7.5 5 h 0.1 M 7.5 5 h 0.1"/>
  if is_singing {
    <path class="features" d="M -7 1 q 2.5 -3 5 0 M 2 1 q 2.5 -3 5 0"/>
    <ellipse class="mouth" cy="7.5" rx="2.8" ry="3.6"/>
  } else {
    <path class="eyes" d="M -4.5 1 h 0.1 M 4.5 1 h 0.1"/>
    <path class="features" d="M -2.5 6.5 q 2.5 2.5 5 0"/>
  }
}

table hair_behind(hair: Hair) -> Str {
  :bun    => "M -6 -14 a 6 6 0 1 1 12 0 a 6 6 0 1 1 -12 0"
  :bob    => "M -15 11 v -10 a 15 15 0 0 1 30 0 v 10 q -15 4 -30 0"
  :curls  => "M -11 9 a 6 6 0 0 1 -3 -11 a 7 7 0 0 1 7 -11 a 8 8 0 0 1 14 0 a 7 7 0 0 1 7 11 a 6 6 0 0 1 -3 11 z"
  :plaits => "M -12 -2 q -7 10 -2 19 q 6 -5 6 -17 M 12 -2 q 7 10 2 19 q -6 -5 -6 -17"
  else    => ""
}

table hair_in_front(hair: Hair) -> Str {
  :bun or :plaits => "M -13 1 a 13 13.5 0 0 1 26 0 q -9 -2 -13 -8 q -4 6 -13 8"
  :beard          => "M -12 -2 a 12.3 12.3 0 0 1 24 0 q -12 -9 -24 0 M -12 2 q 0 16 12 16 t 12 -16 q -4 9 -12 9 t -12 -9"
  :bob or :curls  => "M -13 -1 a 13 12 0 0 1 26 0 q -13 -7 -26 0"
  :cap            => "M -13 -3 a 13 12 0 0 1 26 -2 q 6 0 5 2 z"
  :tuft           => "M -13 1 q -2 -13 9 -14 l 1 -5 l 4 4 l 5 -4 v 5 q 9 3 7 14 q -4 -9 -10 -7 t -16 7"
}
