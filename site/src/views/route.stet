// A strip that shows how far the cart has come, and how much sun the potato got along the way.
import icons { Icon }
import ../game
import ../rules/drive { Leg }

// A bar is at its tallest after about a second and a half of full sun.
const most_light = 40_000

// A potato can go on smoking where it gets no sun.
const least_smoke_percent = 20

fn bar_percent(leg: Leg) -> Int {
  // The caption says that dark bars are where it smoked, so each has to be tall enough to see.
  claim if leg.has_scorched { 15 <= result <= 100 }

  sun = min(leg.light, most_light) * 100 / most_light
  if leg.has_scorched { max(sun, least_smoke_percent) } else { sun }
}

pub view Route() {
  live legs = game.drive.legs
  live length = game.drive.course.length()
  live driven = min(game.drive.cart.x, @length)

  <div class="route">
    <svg
      viewBox="0 0 {@legs.size} 1"
      preserveAspectRatio="none"
      role="img"
      aria-label="Sun on the potato, from the start to the table"
    >
      <rect class="driven" width={(@driven / @length * F64(@legs.size)).round_to(1)} height="1"/>
      for i, leg in @legs key i {
        height = F64(bar_percent(leg)) / 100.0
        <rect
          class="leg"
          class.scorched={leg.has_scorched}
          x={F64(i) + 0.1}
          y={1.0 - height}
          width="0.8"
          height={height}
        />
      }
    </svg>
    <span class="to-go">
      if @driven < @length { "{(@length - @driven).ceil().to_fixed(0)} m" }
      <Icon name={icons.utensils}/>
    </span>
  </div>
}
