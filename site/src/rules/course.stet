// A stretch of the farm: its ground, and the things over it that cast shade.
import math { pi }
import ./geometry { Oval, Point, point, turned }

const post_spacing = 10.0
pub const bump_reach = 0.9
pub const bump_height = 0.3

pub data Tree { x: F64, size: F64 = 1.0 }

// `heights` has the ground's height at every ten meters, from the start to the finish. `sun` is its
// angle from straight overhead. The other lists say how far along each thing stands.
pub data Course {
  sun: F64,
  heights: List<F64>,
  bumps: List<F64> = [],
  trees: List<Tree> = [],
  clouds: List<F64> = [],
  windmills: List<F64> = [],
} where heights.size >= 2

pub fn Course.length(self) -> F64 { F64(@heights.size - 1) * post_spacing }

// The ground without its bumps. It's a Catmull-Rom curve through the heights, and is level beyond
// either end.
pub fn Course.hill_at(self, x: F64) -> F64 {
  last = @heights.size - 1
  along = (x / post_spacing).clamp(0.0, F64(last))
  post = along.to_int_clamped(0, last - 1)
  t = along - F64(post)
  (from, to) = (@heights[post], @heights[post + 1])
  leaving = (to - @heights[max(post - 1, 0)]) / 2.0
  arriving = (@heights[min(post + 2, last)] - from) / 2.0
  from
    + (to - from) * t * t * (3.0 - 2.0 * t)
    + (leaving * (1.0 - t) - arriving * t) * t * (1.0 - t)
}

pub fn Course.ground_at(self, x: F64) -> F64 {
  bump = @bumps.first_where(middle => (x - middle).abs() < bump_reach) else return @hill_at(x)
  @hill_at(x) + bump_height * (1.0 + ((x - bump) / bump_reach * pi).cos()) / 2.0
}

pub fn Course.above(self, x: F64, height: F64) -> Point { point(x, @hill_at(x) + height) }

pub fn Course.crown_of(self, tree: Tree) -> List<Oval> {
  middle = @above(tree.x, 5.4 + 1.3 * tree.size)
  [
    Oval.circle(middle + point(0.0, 0.6) * tree.size, 1.35 * tree.size),
    Oval.circle(middle + point(-1.05, -0.1) * tree.size, 1.0 * tree.size),
    Oval.circle(middle + point(1.05, -0.05) * tree.size, 1.05 * tree.size),
    Oval.circle(middle + point(0.0, -0.35) * tree.size, 0.95 * tree.size),
  ]
}

// A cloud wanders to and fro about its home.
pub fn Course.puffs_of(self, home: F64, seconds: F64) -> List<Oval> {
  middle = @above(home + 5.0 * (seconds / 4.0 + home).sin(), 8.2)
  [
    Oval { center: middle, radii: point(2.8, 0.55) },
    Oval { center: middle + point(-1.1, 0.45), radii: point(1.1, 0.7) },
    Oval { center: middle + point(0.5, 0.65), radii: point(1.35, 0.95) },
  ]
}

pub fn Course.hub_of(self, windmill: F64) -> Point { @above(windmill, 7.9) }

pub fn Course.sails_of(self, windmill: F64, seconds: F64) -> List<Oval> {
  List.filled_by(4, i => {
    angle = F64(i) * pi / 2.0 - seconds * 0.7
    Oval {
      center: @hub_of(windmill) + turned(point(1.8, 0.0), angle),
      radii: point(1.3, 0.4),
      angle,
    }
  })
}

spec fn is_among(oval: Oval, ovals: [Oval]) -> Bool {
  any other in ovals { identical(other, oval) }
}

// Trunks, towers and fences stand beside the track, so only these hang over it.
pub fn Course.shades_at(self, seconds: F64) -> List<Oval> {
  claim every tree in @trees {
    every leaves in @crown_of(tree) { is_among(leaves, result) }
  }

  claim every home in @clouds {
    every puff in @puffs_of(home, seconds) { is_among(puff, result) }
  }

  claim every mill in @windmills {
    every sail in @sails_of(mill, seconds) { is_among(sail, result) }
  }

  @trees.flat_map(tree => @crown_of(tree))
    + @clouds.flat_map(home => @puffs_of(home, seconds))
    + @windmills.flat_map(windmill => @sails_of(windmill, seconds))
}
