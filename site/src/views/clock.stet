// The drive's time, its gap to the ghost, and the best medal that it could still earn.
import ../game
import ../rules/ghost { gap_words }
import ../rules/medal { open_medal, time_shown }
import ./rosette { Rosette }

pub view RaceClock() {
  live goal = open_medal(game.field, game.lunch().tally, game.drive.ms)

  <div class="clock" role="timer" aria-label="The race">
    <b class="elapsed">{time_shown(game.drive.ms)}</b>
    if game.ghost_cart is some(ghost) {
      <b class="gap">{gap_words(game.drive.cart.x - ghost.x)}</b>
    }
    <span class="goal">
      if @goal is some(medal) {
        <Rosette medal={medal} aria-hidden="true"/>
        "{medal.title} by {medal.seconds_in(game.field)} s"
      } else {
        "No medal"
      }
    </span>
  </div>
}
