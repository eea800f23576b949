// The farm's five fields, from the easiest to the hardest.
import ./course { Course, Tree }

// `pace` is a speed that cooks the potato well there, in meters per second.
pub table Field | title: Str        | about: Str                | pace: F64 {
  garden        | "Kitchen Garden"  | "Long slopes at noon"     | 2.3
  orchard       | "The Orchard"     | "In and out of the shade" | 1.7
  meadow        | "Molehill Meadow" | "Hold on to your lunch"   | 2.4
  mill          | "Windmill Hill"   | "Shadows that move"       | 2.1
  sunset        | "Late Lunch"      | "Low sun, steep ground"   | 2.0
}

pub fn Field.next(self) -> Field? { Field.all.get(Int(self) + 1) }

pub fn Field.course(self) -> Course {
  match self {
    :garden => Course {
      sun: -0.2,
      heights: [0.0, 0.0, 2.0, 4.2, 3.6, 1.2, -0.8, 0.8, 3.0, 1.2, 1.2],
      trees: [Tree { x: 53.0 }],
    }
    :orchard => Course {
      sun: 0.26,
      heights: [0.0, 0.0, 2.0, 0.4, -2.0, 0.4, 2.6, 0.8, -1.4, 0.8, 2.8, 2.8],
      bumps: [47.0, 88.0],
      trees: [
        Tree { x: 11.0, size: 0.9 },
        Tree { x: 26.0, size: 1.15 },
        Tree { x: 31.0, size: 0.85 },
        Tree { x: 51.0 },
        Tree { x: 55.5, size: 1.25 },
        Tree { x: 60.0, size: 0.9 },
        Tree { x: 78.0, size: 1.1 },
        Tree { x: 95.0 },
      ],
    }
    :meadow => Course {
      sun: -0.33,
      heights: [0.0, 0.0, -1.9, 0.4, -1.6, 0.8, 3.0, 0.6, 2.6, 0.2, 2.0, 2.0],
      bumps: [
        9.0, 17.0, 25.0, 28.5, 38.0, 46.0, 49.0, 52.0, 63.0, 71.0, 74.5, 83.0, 86.0, 89.0, 97.0,
        101.0,
      ],
      trees: [Tree { x: 68.0, size: 0.85 }],
    }
    :mill => Course {
      sun: 0.14,
      heights: [0.0, 0.0, 1.6, 4.2, 4.6, 7.2, 8.0, 5.6, 5.8, 3.0, 1.2, 2.0, 2.0],
      bumps: [34.0, 73.0, 103.0],
      clouds: [14.0, 40.0, 104.0],
      windmills: [57.0, 78.0],
    }
    :sunset => Course {
      sun: -0.62,
      heights: [0.0, 0.0, 2.4, 0.2, 3.0, 4.4, 1.4, 3.6, 0.8, -1.2, 1.6, 0.2, 0.2],
      bumps: [20.0, 39.0, 42.0, 61.0, 80.0, 91.0, 94.0, 109.0],
      trees: [Tree { x: 16.0 }, Tree { x: 70.0, size: 1.2 }, Tree { x: 104.0, size: 0.9 }],
      clouds: [88.0],
      windmills: [50.0],
    }
  }
}
