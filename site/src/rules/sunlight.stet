// Follows each ray from the sun, and says what became of it. The cooking and the picture both use
// these answers, so what's drawn is what cooks.
import ./dish { Dish }
import ./geometry { Oval, Point, Ray, point, turned }
import ./patches { PatchId, patch_count, skin_at }

const ray_count = 36
const ray_spacing = 0.1

// The rays start further off than the highest cloud.
const sky_distance = 60.0

// A well-aimed dish in full sun lands at least this many. The potato's own shadow takes the rest.
const full_sun = 26

pub type Beam =
  | shaded(at: Point)
  | passed_by
  | strayed(reflection: Ray)
  | landed(mirror: Point, skin: Point, patch: PatchId)

// `sun` is the sun's angle from straight overhead.
pub fn sun_rays(pivot: Point, sun: F64) -> List<Ray> {
  heading = turned(point(0.0, -1.0), sun)
  List.filled_by(ray_count, i => {
    across = (F64(i) - F64(ray_count - 1) / 2.0) * ray_spacing
    Ray { from: pivot + turned(point(across, sky_distance), sun), heading }
  })
}

spec fn is_in_the_way(oval: Oval, ray: Ray, distance: F64) -> Bool {
  oval.met_by(ray) is some(met) and met < distance
}

// The brief's rule: the ray reaches the dish unshaded, and reflects onto the potato.
pub spec fn gives_heat(ray: Ray, dish: Dish, shades: [Oval]) -> Bool {
  strike = dish.struck_by(ray) else return false
  reflection = strike.reflection else return false
  dish.potato().met_by(reflection) is not none
    and not is_in_the_way(dish.potato(), ray, strike.distance)
    and every shade in shades { not is_in_the_way(shade, ray, strike.distance) }
}

// Returns the distance to the oval if that's less than `reach`, and otherwise `reach`.
fn cut_short(reach: F64, ray: Ray, oval: Oval) -> F64 {
  if oval.met_by(ray) is some(met) and met < reach { met } else { reach }
}

pub fn follow(ray: Ray, dish: Dish, shades: [Oval]) -> Beam {
  claim (result is :landed(_, _, _)) == gives_heat(ray, dish, shades)

  strike = dish.struck_by(ray) else return :passed_by
  potato = dish.potato()
  var reach = cut_short(strike.distance, ray, potato)
  for i, shade in shades {
    invariant (reach < strike.distance)
      == (is_in_the_way(potato, ray, strike.distance)
        or any earlier in shades[..i] { is_in_the_way(earlier, ray, strike.distance) })
    invariant reach < strike.distance or identical(reach, strike.distance)

    reach = cut_short(reach, ray, shade)
  }

  if reach < strike.distance { return :shaded(ray.at(reach)) }

  reflection = strike.reflection else return :shaded(ray.at(reach))
  skin = reflection.at(potato.met_by(reflection) else return :strayed(reflection))
  :landed(reflection.from, skin, skin_at(potato.bearing_of(skin)))
}

pub fn shine(sun: F64, dish: Dish, shades: [Oval]) -> List<Beam> {
  claim result.count(beam => beam is :landed(_, _, _))
    == sun_rays(dish.pivot, sun).count(ray => gives_heat(ray, dish, shades))

  sun_rays(dish.pivot, sun).map(ray => follow(ray, dish, shades))
}

pub fn lit_patches(beams: [Beam]) -> List<PatchId> {
  claim result.size == beams.count(beam => beam is :landed(_, _, _))
  claim every id in 0..patch_count {
    result.count(patch => patch == id)
      == beams.count(beam => beam is :landed(_, _, patch) and patch == id)
  }

  var lit = List<PatchId>()
  for beam in beams {
    if beam is :landed(_, _, patch) { lit.push(patch) }
  }

  lit
}

pub fn light_percent(beams: [Beam]) -> Int { min(lit_patches(beams).size * 100 / full_sun, 100) }
