// Draws the traced rays, and nothing but them.
import ../rules/optics { Leg }
import ../rules/sun { Time }
import ./paths

// The eye is more sensitive to dim light, so a ray with half the light is more than half as bright.
pub fn brightness(light: Int) -> F64 { min((F64(light) / 900.0).sqrt(), 1.0) }

// Rays of equal light share one path, which keeps the drawing to a handful of elements.
fn paths_by_light(legs: [Leg]) -> Map<Int, Text> {
  var joined = Map<Int, Text>()
  for leg in legs {
    joined.get_or_insert(leg.ray.light, "").add(paths.through([leg.ray.from, leg.to()]))
  }

  joined
}

pub view Beams(legs: List<Leg>, time: Time, is_cloudy: Bool) {
  // Half of a high sun is still nearly as bright as a ray can be drawn, so a cloud dims it further.
  dimming = if is_cloudy { 0.6 } else { 1.0 }

  <defs><Dust time={time}/></defs>
  for light, path in paths_by_light(legs) {
    strength = dimming * brightness(light)
    <path class="haze" d={path} stroke-opacity={0.1 * strength}/>
    <path class="halo" d={path} stroke-opacity={0.3 * strength}/>
    <path class="rays" d={path} stroke-opacity={0.95 * strength}/>
    <path class="dust" d={path} stroke="url(#dust)"/>
  }
  for i, leg in legs if leg.end is :stone | :body key i {
    <circle
      r="17"
      fill="url(#glow)"
      transform={paths.moved_to(leg.to())}
      fill-opacity={0.4 * dimming * brightness(leg.ray.light)}
    />
  }
}

// Dust drifts through the whole vault, and shows only where a ray is painted with it.
view Dust(time: Time) {
  <pattern
    id="dust"
    width="71"
    height="59"
    patternUnits="userSpaceOnUse"
    patternTransform="rotate(20) translate({F64(time) / 300.0} {F64(time) / 220.0})"
  >
    for i in 0..12 {
      <circle
        cx={2 + i * i * 13 % 67}
        cy={2 + i * 23 % 55}
        r={0.6 + F64(i % 3) * 0.3}
        fill="white"
      />
    }
  </pattern>
}
