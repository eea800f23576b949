// Everything that lies over the picture during a drive.
import icons { Icon }
import ../game
import ../rules/coach { hint_for }
import ./button { Button }
import ./clock { RaceClock }
import ./controls { MuteButton, Pedals, SplashButton }
import ./gauges { Gauges }
import ./notice { SaveNotice }

pub view Dashboard() {
  live hint = hint_for(game.drive, game.field.pace)

  <header class="top-bar" class.paused={game.phase == :paused}>
    <h1>{game.field.title}</h1>
    <MuteButton class="icon" data-tip="Mute" data-tip-keys="M"/>
    <Button
      class="icon"
      aria-label="New potato"
      data-tip="New potato"
      data-tip-keys="R"
      on.press={game.start_over()}
    >
      <Icon name={icons.rotate_ccw}/>
    </Button>
    <Button
      class="icon"
      aria-label="Pause"
      data-tip="Pause"
      data-tip-keys="Esc"
      on.press={game.pause()}
    >
      <Icon name={icons.pause}/>
    </Button>
    <div class="readouts">
      <RaceClock/>
      <SaveNotice/>
    </div>
  </header>
  <footer class="dashboard">
    <p class="hint" class.urgent={@hint.is_urgent}>{@hint.words}</p>
    <Gauges/>
    <Pedals/>
    <SplashButton/>
  </footer>
}
