// The cut face of the potato, with each of its hundred patches in the color of its doneness.
import browser
import ../rules/patches { Place, places, ring_count }
import ../rules/potato { Doneness, Potato }
import ./brush { Brush, scatter }
import ./skin { lumpy, trace_outline }

// `shade` is a small change in lightness, so that the flesh isn't one flat color.
fn flesh_color(doneness: Doneness, shade: F64) -> Text {
  match doneness {
    :raw => "hsl(80 32% {82.0 + shade}%)"
    :done => "hsl(43 94% {66.0 + shade}%)"
    :burnt => "hsl(14 32% {16.0 + shade}%)"
  }
}

fn trace_patch(brush: Brush, place: Place) {
  angles = List.filled_by(7, i => place.from + (place.to - place.from) * F64(i) / 6.0)
  outer = angles.map(angle => lumpy(angle, F64(place.ring + 1) / F64(ring_count)))
  inner = angles.reversed().map(angle => lumpy(angle, F64(place.ring) / F64(ring_count)))
  brush.pen.begin_path()
  brush.trace(outer + inner)
  brush.pen.close_path()
}

// The slice has a radius of 1.
pub fn paint_slice(brush: Brush, potato: Potato) {
  trace_outline(brush)
  brush.stroke(0.1, "#7d4d26")
  for id, patch in potato.patches {
    trace_patch(brush, places[id])
    brush.fill(flesh_color(patch.doneness(), 2.0 + 5.0 * scatter(id) - 1.8 * F64(places[id].ring)))
    brush.stroke(0.008, "#7d4d2630")
  }
}
