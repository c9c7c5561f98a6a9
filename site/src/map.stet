// The picture of the village.
import ./scenery { Meadow, Trees }
import ./shapes
import ./village { Village }

pub view VillageMap(village: Village) {
  <svg id="map" viewBox={shapes.view_box} role="img" aria-label="Village map">
    <Meadow ground={village.site.ground}/>
    <Trees ground={village.site.ground}/>
  </svg>
}
