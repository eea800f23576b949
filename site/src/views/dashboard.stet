// Everything that lies over the picture during a drive.
import icons { Icon }
import ../game
import ../rules/coach { hint_for }
import ../sound
import ./clock { RaceClock }
import ./controls { Pedals, SplashButton }
import ./gauges { Gauges }

pub view Dashboard() {
  live hint = hint_for(game.drive, game.field.pace)

  <header class="top-bar">
    <h1>{game.field.title}</h1>
    <button
      class="icon"
      aria-label="Mute"
      aria-pressed={sound.is_muted}
      data-tip="Mute"
      data-tip-keys="M"
      on.click={sound.toggle()}
    >
      <Icon name={if sound.is_muted { icons.volume_x } else { icons.volume_2 }}/>
    </button>
    <button
      class="icon"
      aria-label="New potato"
      data-tip="New potato"
      data-tip-keys="R"
      on.click={game.start_over()}
    >
      <Icon name={icons.rotate_ccw}/>
    </button>
    <button
      class="icon"
      aria-label="Pause"
      data-tip="Pause"
      data-tip-keys="Esc"
      on.click={game.pause()}
    >
      <Icon name={icons.pause}/>
    </button>
    <RaceClock/>
  </header>
  <footer class="dashboard">
    <p class="hint" class.urgent={@hint.is_urgent}>{@hint.words}</p>
    <Gauges/>
    <Pedals/>
    <SplashButton/>
  </footer>
}
