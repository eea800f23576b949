// A strip that shows how far the cart has come, and how much sun the potato got along the way.
import icons { Icon }
import ../game

// A bar is at its tallest after about a second and a half of full sun.
const most_light = 40_000

pub view Route() {
  live legs = game.drive.legs
  live length = game.drive.course.length()
  live driven = min(game.drive.cart.x, @length)

  <div class="route">
    <svg
      viewBox="0 0 {@legs.size} 1"
      preserveAspectRatio="none"
      role="img"
      aria-label="Sun on the potato, from the start to the table"
    >
      <rect class="driven" width={(@driven / @length * F64(@legs.size)).round_to(1)} height="1"/>
      for i, leg in @legs key i {
        height = (F64(min(leg.light, most_light)) / F64(most_light)).round_to(2)
        <rect
          class="leg"
          class.scorched={leg.has_scorched}
          x={F64(i) + 0.1}
          y={1.0 - height}
          width="0.8"
          height={height}
        />
      }
    </svg>
    <span class="to-go">
      if @driven < @length { "{(@length - @driven).ceil().to_fixed(0)} m" }
      <Icon name={icons.utensils}/>
    </span>
  </div>
}
