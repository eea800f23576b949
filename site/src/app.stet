// A game in which the player drives a mirrored dish across a farm, and cooks a potato on the way.
import widgets/tooltips
import ./game
import ./keyboard
import ./rules/drive { Drive }
import ./rules/potato { Potato }
import ./rules/records { Records }
import ./saving
import ./sound
import ./speakers { BrowserSpeakers, Speakers }
import ./views/controls { PauseDialog }
import ./views/dashboard { Dashboard }
import ./views/menu { Menu }
import ./views/notice { SaveNotice }
import ./views/stage { Stage }
import ./views/tasting { Tasting }

with Speakers = BrowserSpeakers {}

// No handler or task, on any screen, heats a potato except by a step of a drive.
claim never uses Potato.bake except [Drive.step]

// Nor does any splash one, except with its drive's one splash, by way of `game.splash`.
claim never uses Potato.splash except [Drive.splash]
claim never uses Drive.splash except [game.splash]

// Nor does any enter a result, except when the player's own drive has reached the table.
claim never uses Records.enter except [game.arrive]

claim before game.arrive() { game.phase == :driving and game.drive.has_arrived() }

// A ghost is only loaded as a drive begins.
claim never uses saving.load_ghost except [game.start]

// Nothing else can replace or erase what's saved.
claim never uses Storage except [Storage.get, game.arrive, sound.toggle]

view Page() {
  <main class="light" on.mount={keyboard.listen()}>
    <Stage/>
    match game.phase {
      :choosing => <Menu/>
      :driving | :paused => <Dashboard/>
      :slicing => <p class="sr-only" role="status">"Slicing the potato open"</p>
      :tasting => <Tasting/>
    }
    if game.phase is :slicing | :tasting { <div class="over-table"><SaveNotice/></div> }
    if game.phase == :paused { <PauseDialog/> }
    <tooltips.Tooltips/>
  </main>
}
