// The picture of the village.
import ./buildings { Arch, Cottage, Lanes }
import ./scenery { Meadow, Trees }
import ./shapes
import ./village { Village }

pub view VillageMap(village: Village) {
  <svg id="map" viewBox={shapes.view_box} role="img" aria-label="Village map">
    <Paints/>
    <Meadow ground={village.site.ground}/>
    <Lanes village={village}/>
    <Trees ground={village.site.ground}/>
    <Buildings village={village}/>
  </svg>
}

view Buildings(village: Village) {
  for cell, plot in village.plots key (cell, plot) {
    match plot {
      :arch => <Arch cell={cell}/>
      :cottage(singer) => {
        <Cottage cell={cell} singer={singer} is_resident={village.site.is_resident(singer)}/>
      }
      else => {}
    }
  }
}

// The gradients and patterns that the other drawings name.
view Paints() {
  <defs>
    <radialGradient id="lamplight">
      <stop offset="0.2" stop-color="#ffd977" stop-opacity="0.85"/>
      <stop offset="1" stop-color="#ffb347" stop-opacity="0"/>
    </radialGradient>
    <pattern
      id="cobbles"
      width="23"
      height="19"
      patternUnits="userSpaceOnUse"
      patternTransform="rotate(17)"
    >
      <rect x="2" y="2" width="8" height="5" rx="2.5" fill="#fff" opacity="0.16"/>
      <rect x="13" y="11" width="7" height="5" rx="2.5" fill="#000" opacity="0.1"/>
    </pattern>
    <pattern id="planks" width="10" height="10" patternUnits="userSpaceOnUse">
      <rect width="10" height="10" fill="#5a4030"/>
      <rect width="8.5" height="10" fill="#9a7150"/>
    </pattern>
  </defs>
}
