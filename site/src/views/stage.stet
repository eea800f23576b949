// The canvas that fills the window, and the loop that runs the game.
import browser
import ../game
import ../paint/brush { Brush }
import ../paint/colors { colors_of }
import ../paint/lunch { paint_lunch }
import ../paint/scene { paint_drive }

// A slow frame slows the game, and doesn't make it leap.
const longest_frame_ms = 100
const radians_per_pixel = 0.004

live is_at_table = game.phase is :slicing | :tasting

live description = if @is_at_table {
  "The potato, sliced open on a plate"
} else {
  "{game.field.title}, with a mirrored dish on a cart"
}

fn run(canvas: HTMLCanvasElement) {
  var last = (await Window.next_frame()).to_int_clamped()
  loop {
    if Brush.on(canvas) is some(brush) { paint(brush) }
    now = (await Window.next_frame()).to_int_clamped()
    game.tick(min(now - last, longest_frame_ms))
    last = now
  }
}

fn paint(brush: Brush) {
  if @is_at_table {
    return paint_lunch(brush, game.drive.potato, F64(game.ms_at_table) / 1000.0)
  }

  // On a wide screen the cart stands clear of the menu, and then leaves room to see ahead.
  is_wide = brush.size.x > brush.size.y
  cart_across = if not is_wide { 0.42 } else if game.phase == :choosing { 0.66 } else { 0.36 }
  paint_drive(brush, game.drive, colors_of(game.field), cart_across)
}

pub view Stage() {
  var dragging: Int? = none

  <canvas
    class="stage"
    class.draggable={game.phase == :driving}
    role="img"
    aria-label={@description}
    on.mount={await run(element)}
    on.pointerdown={if event.button == 0 { @dragging = event.id }}
    on.pointermove={if @dragging == event.id { game.tilt_by(-event.dx * radians_per_pixel) }}
    on.pointerup={if @dragging == event.id { @dragging = none }}
    on.pointercancel={@dragging = none}
  ></canvas>
}
