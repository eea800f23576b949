// The verdict, which is given once the potato lies open.
import ../game
import ../rules/medal { medal_words, time_shown }
import ../saving
import ./button { Button }
import ./rosette { Rosette }
import ./route { VerdictStrip }
import ./stars { Stars }

pub view Tasting() {
  live lunch = game.lunch()
  live tally = @lunch.tally

  <section class="paper tasting" aria-label="The verdict">
    <p class="summary">
      <span class="time">"{game.field.title}, in {time_shown(@lunch.ms)}"</span>
      if saving.best_in(game.field) == @lunch and @tally.verdict().stars > 0 {
        <span class="badge success">"Your best"</span>
      }
      <Stars earned={@tally.verdict().stars}/>
    </p>
    <h1>{@tally.verdict().title}</h1>
    <p class="award">
      if @lunch.medal_in(game.field) is some(medal) { <Rosette medal={medal}/> }
      {medal_words(game.field, @tally, @lunch.ms)}
    </p>
    <p>{@tally.advice()}</p>
    <ul class="counts" aria-label="The potato's 100 patches">
      <li class="raw"><b>"{@tally.raw}"</b> " raw"</li>
      <li class="done"><b>"{@tally.done}"</b> " done"</li>
      <li class="burnt"><b>"{@tally.burnt}"</b> " burnt"</li>
    </ul>
    <figure>
      <VerdictStrip/>
      <figcaption>"Sun along the way. Dark bars are where it smoked."</figcaption>
    </figure>
    <WhereNext has_passed={@tally.verdict().stars >= 2}/>
  </section>
}

// Enter moves on after a good potato, and tries again after a poor one.
view WhereNext(has_passed: Bool) {
  live moves_on = has_passed and game.field.next() is not none

  <div class="where-next">
    <Button class.primary={not @moves_on} autofocus={not @moves_on} on.press={game.start_over()}>
      "Try again"
    </Button>
    if game.field.next() is some(next) {
      <Button class.primary={@moves_on} autofocus={@moves_on} on.press={game.start(next)}>
        "Next field"
      </Button>
    }
    <Button on.press={game.leave()}>"All fields"</Button>
  </div>
}
