// A game in which the player drives a mirrored dish across a farm, and cooks a potato on the way.
import browser
import widgets/tooltips
import ./game
import ./input
import ./keyboard { ignore_repeat }
import ./rules/drive { Drive }
import ./rules/potato { Potato }
import ./rules/records { Records }
import ./saving
import ./sound
import ./speakers { BrowserSpeakers, Speakers }
import ./views/controls { PauseDialog }
import ./views/dashboard { Dashboard }
import ./views/menu { Menu }
import ./views/notice { SaveNotice }
import ./views/stage { Stage }
import ./views/tasting { Tasting }

with Speakers = BrowserSpeakers {}

// No handler or task, on any screen, heats a potato except by a step of a drive.
claim never uses Potato.bake except [Drive.step]

// Nor does any splash one, except with its drive's one splash, by way of `game.splash`.
claim never uses Potato.splash except [Drive.splash]
claim never uses Drive.splash except [game.splash]

// Nor does any enter a result, except when the player's own drive has reached the table.
claim never uses Records.enter except [game.arrive]

claim before game.arrive() { game.phase == :driving and game.drive.has_arrived() }

// A ghost is only loaded as a drive begins.
claim never uses saving.load_ghost except [game.start]

// Nothing else can replace or erase what's saved.
claim never uses Storage except [Storage.get, game.arrive, sound.toggle]

fn run_shortcut(event: KeyEvent) {
  ignore_repeat(event)
  if game.phase == :choosing { return }
  match input.shortcut_for(event) else return {
    :start_over => game.start_over()
    :mute => sound.toggle()
    :splash => game.splash()
  }
}

// Stet's own notices can take the focus out of the page's element, so this listens at the window.
fn hear_driving_keys() {
  window.on_keydown(event => {
    if game.phase is :choosing | :paused { return }
    key = KeyEvent {
      code: event.code,
      ctrl: event.ctrl_key,
      alt: event.alt_key,
      meta: event.meta_key,
    }

    if input.hold_key(key) { event.prevent_default() }
  }, capture: true)

  window.on_keyup(event => input.release_key(event.code), capture: true)
}

// A tooltip keeps Escape from every element's handler, so this hears it at the window first.
fn pause_on_escape() {
  window.on_keydown(event => {
    is_chord = event.shift_key or event.ctrl_key or event.alt_key or event.meta_key
    if event.key != "Escape" or event.repeat or is_chord or game.phase != :driving { return }

    // Otherwise the same press would close the dialog.
    event.prevent_default()
    game.pause()
  }, capture: true)
}

view Page() {
  <main
    class="light"
    on.mount={
      hear_driving_keys()
      pause_on_escape()
    }
    on.keydown={run_shortcut(event)}
  >
    <Stage/>
    match game.phase {
      :choosing => <Menu/>
      :driving | :paused => <Dashboard/>
      :slicing => <p class="sr-only" role="status">"Slicing the potato open"</p>
      :tasting => <Tasting/>
    }
    if game.phase is :slicing | :tasting { <div class="over-table"><SaveNotice/></div> }
    if game.phase == :paused { <PauseDialog on.key={run_shortcut(value)}/> }
    <tooltips.Tooltips/>
  </main>
}
