// Puts the picture of a drive together, from back to front.
import browser
import ../rules/cart { Cart }
import ../rules/drive { Drive }
import ../rules/geometry { Point, point }
import ./backdrop { paint_far_hills, paint_sky }
import ./brush { Brush }
import ./camera { Camera }
import ./colors { Colors }
import ./land { paint_fence, paint_foreground, paint_track }
import ./light { paint_hot_spots, paint_reflections, paint_sunbeams }
import ./rig { paint_ghost, paint_rig }
import ./shade { paint_shade_casters, paint_shadows }
import ./skin { paint_fumes, paint_potato, paint_spray }
import ./yard { paint_yard }

pub fn paint_drive(brush: Brush, drive: Drive, ghost: Cart?, colors: Colors, framing: Point) {
  course = drive.course
  camera = Camera.following(course, drive.cart.x, brush.size, framing)
  sun = camera.sun_spot(course.sun)

  // From here on, the brush works in meters, with y up.
  brush.at(point(-camera.left, camera.top) * camera.scale, 0.0, () => {
    brush.pen.scale(camera.scale, -camera.scale)
    paint_sky(brush, camera, colors, sun)
    paint_far_hills(brush, camera, colors)
    paint_fence(brush, camera, course, colors)
    paint_yard(brush, course)
    paint_shadows(brush, drive.shades(), course.sun)
    paint_shade_casters(brush, course, colors, drive.seconds())
    paint_track(brush, camera, course, colors)
    if ghost is some(cart) { paint_ghost(brush, cart, course) }
    paint_sunbeams(brush, drive, sun)
    paint_rig(brush, drive)
    paint_cooking(brush, drive)
    paint_foreground(brush, camera, course, colors)
  })
}

fn paint_cooking(brush: Brush, drive: Drive) {
  oval = drive.dish().potato()
  paint_reflections(brush, drive)
  paint_fumes(brush, drive.potato, oval.center, drive.cart.speed, drive.seconds())
  paint_potato(brush, drive.potato, oval)
  paint_hot_spots(brush, drive.beams)
  if drive.spray_age() is some(age) { paint_spray(brush, oval.center, age) }
}

pub fn paint_close_up(brush: Brush, drive: Drive) {
  center = drive.dish().potato().center
  scale = brush.size.x / 0.95
  brush.at(brush.size / 2.0 + point(-center.x, center.y) * scale, 0.0, () => {
    brush.pen.scale(scale, -scale)
    paint_cooking(brush, drive)
  })
}
