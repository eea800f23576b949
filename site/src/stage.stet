// The canvas that fills the window, and the loop that runs the game.
import browser
import ./game
import ./paint/brush { Brush }
import ./paint/colors { colors_of }
import ./paint/scene { paint_drive }

// A hidden tab gets no frames, so a longer gap than this counts as this long.
const longest_frame_ms = 100

fn run(canvas: HTMLCanvasElement) {
  var last = (await Window.next_frame()).to_int_clamped()
  loop {
    if Brush.on(canvas) is some(brush) { paint(brush) }
    now = (await Window.next_frame()).to_int_clamped()
    game.tick(min(now - last, longest_frame_ms))
    last = now
  }
}

fn paint(brush: Brush) { paint_drive(brush, game.drive, colors_of(game.field), 0.4) }

pub view Stage() {
  <canvas
    class="stage"
    role="img"
    aria-label="A mirrored dish on a cart, in {game.field.title}"
    on.mount={await run(element)}
  ></canvas>
}
