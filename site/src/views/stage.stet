// The canvas that fills the window, and the loop that runs the game.
import browser
import ../game
import ../paint/brush { Brush }
import ../paint/colors { colors_of }
import ../paint/lunch { paint_lunch }
import ../paint/scene { paint_drive }
import ../rules/geometry { Point, point }

// A slow frame slows the game, and doesn't make it leap.
const longest_frame_ms = 100
const radians_per_pixel = 0.004

// A pinch may end a hair short of zooming right out, and that much hides no button.
const least_zoom = 1.01

live is_at_table = game.phase is :slicing | :tasting

live description = if @is_at_table {
  "The potato, sliced open on a plate"
} else {
  "{game.field.title}, with a mirrored dish on a cart"
}

fn run(canvas: HTMLCanvasElement) {
  var last = (await Window.next_frame()).to_int_clamped()
  loop {
    if Brush.on(canvas) is some(brush) { paint(brush) }
    now = (await Window.next_frame()).to_int_clamped()
    game.tick(min(now - last, longest_frame_ms))
    last = now
  }
}

fn paint(brush: Brush) {
  if @is_at_table {
    return paint_lunch(brush, game.drive.potato, F64(game.ms_at_table) / 1000.0)
  }

  framing = framing_for(brush.size.x > brush.size.y, game.phase)
  paint_drive(brush, game.drive, game.ghost_cart, colors_of(game.field), framing)
}

// The cart keeps clear of the menu or the dashboard, and leaves room to see ahead.
table framing_for(is_wide: Bool, phase: game.Phase) -> Point {
  true  | :choosing => point(0.68, 0.24)
  true  | _         => point(0.34, 0.28)
  false | :choosing => point(0.5, 0.1)
  false | _         => point(0.42, 0.37)
}

pub view Stage() {
  // Every pointer that's down drags, so that a stray finger can't take the dish from another.
  var dragging = Set<Int>()

  // Two fingers on the picture only drag, unless there's a zoom to undo.
  var is_zoomed = false

  task follow_zoom {
    viewport = window.visual_viewport else return
    loop {
      @is_zoomed = viewport.scale >= least_zoom
      _ = await viewport.next_resize()
    }
  }

  <canvas
    class="stage"
    class.draggable={game.phase == :driving}
    style.touch-action={if @is_zoomed { "pinch-zoom" } else { "none" }}
    role="img"
    aria-label={@description}
    on.mount={await run(element)}
    on.pointerdown={if event.button == 0 { @dragging.add(event.id) }}
    on.pointermove={if @dragging.has(event.id) { game.tilt_by(-event.dx * radians_per_pixel) }}
    on.pointerup={_ = @dragging.swap_remove(event.id)}
    on.pointercancel={_ = @dragging.swap_remove(event.id)}
  ></canvas>
}
