// The first screen, where the player picks a field.
import ../game
import ../rules/farm { Field }
import ../rules/medal { time_shown }
import ../saving
import ../sound
import ./notice { SaveNotice }
import ./rosette { Rosette }
import ./stars { Stars }

view FieldSummary(field: Field) {
  live best = saving.best_in(field)

  <span>
    <b>{field.title}</b>
    <small>
      if @best is some(best) {
        "Best: {best.tally.done} done, in {time_shown(best.ms)}"
      } else {
        {field.about}
      }
    </small>
  </span>
  <span class="prizes">
    if @best?.medal_in(field) is some(medal) { <Rosette id="medal-{field.name}" medal={medal}/> }
    <Stars earned={@best.map(lunch => lunch.tally.verdict().stars) else 0}/>
  </span>
}

pub view Menu() {
  <section class="paper menu">
    <h1>"Potato " <span>"in the"</span> " Dish"</h1>
    <p>
      "Lunch is at the far end of the farm, and the oven is an old satellite dish. "
      "Keep it facing the sun as you drive. The wheels turn the spit, so "
      <b>"stopping scorches the potato"</b> " and " <b>"rushing leaves it raw."</b>
    </p>
    <SaveNotice/>
    <ol aria-label="Fields">
      for field in Field.all {
        // The label hides what's in the button from a screen reader, so the medal describes it.
        <li>
          <button
            class="plain"
            aria-label={field.title}
            aria-describedby="medal-{field.name}"
            autofocus={field == :garden}
            on.click={
              sound.switch_on()
              game.start(field)
            }
          >
            <FieldSummary field={field}/>
          </button>
        </li>
      }
    </ol>
    <p class="keys">"← → or drag to tilt · ↑ to go · ↓ to brake · or use WASD · F to splash"</p>
  </section>
}
