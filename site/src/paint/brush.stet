// The few shapes that every picture here is made of.
import browser
import math { tau }
import ../rules/geometry { Oval, Point, point }

// `size` is the canvas's size in CSS pixels, which are also the brush's units to begin with.
pub data Brush { pen: CanvasRenderingContext2D, size: Point }

// Gives the canvas a pixel for each of the screen's, and returns a brush for a new picture on it.
pub fn Brush.on(canvas: HTMLCanvasElement) -> Brush? {
  pen = try canvas.get_context("2d")
  size = point(F64(canvas.client_width), F64(canvas.client_height))
  if size.x < 1.0 or size.y < 1.0 { return none }

  density = min(window.device_pixel_ratio, 2.0)
  (width, height) = ((size.x * density).to_int_clamped(), (size.y * density).to_int_clamped())
  if canvas.width != width { canvas.width = width }
  if canvas.height != height { canvas.height = height }
  pen.set_transform(density, 0, 0, density, 0, 0)
  pen.clear_rect(0, 0, size.x, size.y)
  pen.line_cap = :round
  pen.line_join = :round
  Brush { pen, size }
}

// Draws with the origin moved and turned. Whatever `draw` does to the pen is undone afterward.
pub fn Brush.at(self, origin: Point, angle: F64, draw: fn()) {
  @pen.save()
  @pen.translate(origin.x, origin.y)
  @pen.rotate(angle)
  draw()
  @pen.restore()
}

pub fn Brush.fill(self, color: Str) {
  @pen.fill_style = color
  @pen.fill()
}

pub fn Brush.stroke(self, width: F64, color: Str) {
  @pen.line_width = width
  @pen.stroke_style = color
  @pen.stroke()
}

// Adds a line through these points to the pen's path.
pub fn Brush.trace(self, points: [Point]) {
  for i, spot in points {
    if i == 0 { @pen.move_to(spot.x, spot.y) } else { @pen.line_to(spot.x, spot.y) }
  }
}

pub fn Brush.line(self, corners: [(F64, F64)], width: F64, color: Str) {
  @pen.begin_path()
  for (x, y) in corners { @pen.line_to(x, y) }
  @stroke(width, color)
}

pub fn Brush.shape(self, corners: [(F64, F64)], color: Str) {
  @pen.begin_path()
  for (x, y) in corners { @pen.line_to(x, y) }
  @fill(color)
}

pub fn Brush.oval(self, oval: Oval, color: Str) {
  @pen.begin_path()
  @pen.ellipse(oval.center.x, oval.center.y, oval.radii.x, oval.radii.y, oval.angle, 0, tau)
  @fill(color)
}

pub fn Brush.blob(self, x: F64, y: F64, across: F64, up: F64, color: Str, angle: F64 = 0.0) {
  @oval(Oval { center: point(x, y), radii: point(across, up), angle }, color)
}

pub fn Brush.disc(self, x: F64, y: F64, radius: F64, color: Str) {
  @blob(x, y, radius, radius, color)
}

pub fn Brush.box(self, x: F64, y: F64, width: F64, height: F64, color: Str) {
  @pen.fill_style = color
  @pen.fill_rect(x, y, width, height)
}

// A soft light. `rgb` is three numbers, such as "255 200 80".
pub fn Brush.glow(self, center: Point, radius: F64, rgb: Str, strength: F64) {
  fade = @pen.create_radial_gradient(center.x, center.y, 0, center.x, center.y, radius)
  fade.add_color_stop(0, "rgb({rgb} / {strength})")
  fade.add_color_stop(0.4, "rgb({rgb} / {strength * 0.4})")
  fade.add_color_stop(1, "rgb({rgb} / 0)")
  @pen.fill_style = fade
  @pen.fill_rect(center.x - radius, center.y - radius, 2.0 * radius, 2.0 * radius)
}

// A number from 0 to 1 that looks random, but is the same on every frame.
pub fn scatter(seed: Int) -> F64 {
  ((F64(seed) * 12.9898 + 1.3).sin() * 43758.5453).floor_mod(1.0)
}
