// Everything that lies over the picture during a drive.
import icons { Icon }
import ../game
import ../rules/coach { hint_for }
import ../sound
import ./button { Button }
import ./clock { RaceClock }
import ./controls { Pedals, SplashButton }
import ./gauges { Gauges }

pub view Dashboard() {
  live hint = hint_for(game.drive, game.field.pace)

  <header class="top-bar">
    <h1>{game.field.title}</h1>
    <Button
      class="icon"
      aria-label="Mute"
      aria-pressed={sound.is_muted}
      data-tip="Mute"
      data-tip-keys="M"
      on.press={sound.toggle()}
    >
      <Icon name={if sound.is_muted { icons.volume_x } else { icons.volume_2 }}/>
    </Button>
    <Button
      class="icon"
      aria-label="New potato"
      data-tip="New potato"
      data-tip-keys="R"
      on.press={game.start_over()}
    >
      <Icon name={icons.rotate_ccw}/>
    </Button>
    <Button
      class="icon"
      aria-label="Pause"
      data-tip="Pause"
      data-tip-keys="Esc"
      on.press={game.pause()}
    >
      <Icon name={icons.pause}/>
    </Button>
    <RaceClock/>
  </header>
  <footer class="dashboard">
    <p class="hint" class.urgent={@hint.is_urgent}>{@hint.words}</p>
    <Gauges/>
    <Pedals/>
    <SplashButton/>
  </footer>
}
