// The instruments: a close look at the potato, four gauges and the route.
import browser
import ../game
import ../paint/brush { Brush }
import ../paint/scene { paint_close_up }
import ../rules/cart { top_speed }
import ../rules/coach { pace_margin }
import ../rules/potato { celsius, scorching_heat }
import ../rules/sunlight { light_percent }
import ./route { DrivingStrip }

// The skin's gauge turns red this far along.
const scorch_mark = 0.8

// `level` and the ends of `band` run from 0 to 1.
view Gauge(name: Literal, label: Str, reading: Str, level: F64, band: (F64, F64) = (0.0, 0.0)) {
  <div class="gauge {name}">
    <span>{label} " " <b>{reading}</b></span>
    <div class="scale">
      <i class="band" style.left="{band.0 * 100.0}%" style.right="{100.0 - band.1 * 100.0}%"></i>
      <i class="level" style.width="{(min(level, 1.0) * 100.0).round()}%"></i>
    </div>
  </div>
}

fn watch_potato(canvas: HTMLCanvasElement) {
  loop {
    if Brush.on(canvas) is some(brush) { paint_close_up(brush, game.drive) }
    _ = await Window.next_frame()
  }
}

pub view Gauges() {
  live light = light_percent(game.drive.beams)
  live speed = game.drive.cart.speed
  live pace = game.field.pace
  live heat = game.drive.potato.hottest_skin()
  live middle = game.drive.potato.middle_percent()
  live doneness = game.drive.potato.middle_doneness()

  <div class="instruments">
    <canvas
      class="close-up"
      role="img"
      aria-label="The potato, close up"
      on.mount={await watch_potato(element)}
    ></canvas>
    <div class="gauges">
      <Gauge name="sun" label="Sun" reading="{@light}%" level={F64(@light) / 100.0}/>
      <Gauge
        name="pace"
        label="Pace"
        reading="{(@speed * 3.6).to_fixed(0)} km/h"
        level={@speed / top_speed}
        band={((@pace - pace_margin) / top_speed, (@pace + pace_margin) / top_speed)}
      />
      <Gauge
        name="skin"
        label="Skin"
        reading="{celsius(@heat)}°C"
        level={F64(@heat) / F64(scorching_heat) * scorch_mark}
        band={(scorch_mark, 1.0)}
      />
      <Gauge
        name="middle"
        label="Middle"
        reading={if @doneness == :raw and @middle > 0 { "{@middle}%" } else { @doneness.name }}
        level={F64(@middle) / 100.0}
      />
      <DrivingStrip/>
    </div>
  </div>
}
