// The two strips of the route. Both show how much sun the potato got along the way, and the one in
// a drive also shows what lies ahead.
import icons { Icon }
import ../game
import ../rules/drive { Leg, leg_length }
import ../rules/shade_map { Stretch, moving_shade, tree_shade }

// A bar is at its tallest after about a second and a half of full sun.
const most_light = 40_000

// A potato can go on smoking where it gets no sun.
const least_smoke_percent = 20

fn bar_percent(leg: Leg) -> Int {
  // The caption says that dark bars are where it smoked, so each has to be tall enough to see.
  claim if leg.has_scorched { 15 <= result <= 100 }

  sun = min(leg.light, most_light) * 100 / most_light
  if leg.has_scorched { max(sun, least_smoke_percent) } else { sun }
}

// The strip's unit is a leg, and the bars are 1 high. The molehills have a lane of their own below.
const lane_height = 0.3

live legs = game.drive.legs
live length = game.drive.course.length()
live driven = min(game.drive.cart.x, @length)

view Shade(kind: Literal, stretches: [Stretch]) {
  for i, stretch in stretches key i {
    <rect
      class="shade {kind}"
      x={stretch.from / leg_length}
      width={(stretch.to - stretch.from) / leg_length}
      height={1.0 + lane_height}
    />
  }
}

// This goes by the field, and not the drive, so that it isn't worked out on every frame.
view RoadAhead() {
  live course = game.field.course()
  live moving = moving_shade(@course)
  live trees = tree_shade(@course)

  <Shade kind="moving" stretches={@moving}/>
  <Shade kind="trees" stretches={@trees}/>
  for i, bump in @course.bumps key i {
    <path class="molehill" d="M{bump / leg_length} 1l0.6 {lane_height}h-1.2z"/>
  }
}

view GhostMark() {
  if game.ghost_cart is some(ghost) {
    x = (min(ghost.x, @length) / leg_length).round_to(2)
    <line class="ghost-mark" x1={x} x2={x} y2={1.0 + lane_height}/>
  }
}

view SunBars() {
  <rect class="driven" width={(@driven / @length * F64(@legs.size)).round_to(1)} height="1"/>
  for i, leg in @legs key i {
    height = F64(bar_percent(leg)) / 100.0
    <rect
      class="leg"
      class.scorched={leg.has_scorched}
      x={F64(i) + 0.1}
      y={1.0 - height}
      width="0.8"
      height={height}
    />
  }
}

view ToGo() {
  <span class="to-go">
    if @driven < @length { "{(@length - @driven).ceil().to_fixed(0)} m" }
    <Icon name={icons.utensils}/>
  </span>
}

pub view DrivingStrip() {
  <div class="route driving">
    <svg
      viewBox="0 0 {@legs.size} {1.0 + lane_height}"
      preserveAspectRatio="none"
      role="img"
      aria-label="Sun on the potato so far, and the shade and molehills ahead"
    >
      // This comes first, so that the shade is never behind a bar.
      <RoadAhead/>
      <SunBars/>
      <GhostMark/>
    </svg>
    <ToGo/>
  </div>
}

pub view VerdictStrip() {
  <div class="route">
    <svg
      viewBox="0 0 {@legs.size} 1"
      preserveAspectRatio="none"
      role="img"
      aria-label="Sun on the potato, from the start to the table"
    >
      <SunBars/>
    </svg>
    <ToGo/>
  </div>
}
