// How a slice through the potato is divided into patches.
//
// There are five rings of equal width, which hold 4, 12, 20, 28 and 36 patches. That gives every
// patch the same area, so each is exactly one percent of the slice. They're numbered from the
// middle outward, and counterclockwise within a ring.
import math { tau }

pub const patch_count = 100
pub const ring_count = 5
pub const middle_size = 4
pub const skin_size = 36
pub const first_skin = patch_count - skin_size

pub type PatchId = Int where 0 <= it < patch_count

// Where a patch lies. Ring 0 is the middle, and the angles are in radians.
pub data Place { ring: Int, from: F64, to: F64 }

pub const places: List<Place> = lay_out()

// The pairs of patches that heat flows between.
pub const neighbors: List<(PatchId, PatchId)> = link_up()

pub fn Place.angle(self) -> F64 { (@from + @to) / 2.0 }

fn ring_size(ring: Int) -> Int { middle_size * (2 * ring + 1) }

pub fn patch_at(ring: Int, angle: F64) -> PatchId {
  require 0 <= ring < ring_count

  size = ring_size(ring)
  along = (angle.floor_mod(tau) / tau * F64(size)).to_int_clamped(0, size - 1)
  middle_size * ring * ring + along
}

pub fn skin_at(angle: F64) -> PatchId {
  claim result >= first_skin

  patch_at(ring_count - 1, angle)
}

fn lay_out() -> List<Place> {
  var all = List<Place>()
  for ring in 0..ring_count {
    width = tau / F64(ring_size(ring))
    for i in 0..ring_size(ring) {
      all.push(Place { ring, from: F64(i) * width, to: F64(i + 1) * width })
    }
  }

  all
}

// Each patch is joined to the next one in its ring, and to the one beneath it.
fn link_up() -> List<(PatchId, PatchId)> {
  var pairs = List<(PatchId, PatchId)>()
  for id, place in places {
    pairs.push((id, patch_at(place.ring, place.angle() + place.to - place.from)))
    if place.ring > 0 { pairs.push((id, patch_at(place.ring - 1, place.angle()))) }
  }

  pairs
}
