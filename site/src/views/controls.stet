// The buttons that drive the cart and splash the potato, and the dialog that stops the game.
import icons { Icon }
import widgets/dialog
import ../game
import ../input
import ../rules/cart { Control }
import ../sound
import ./button { Button }

// These light up under the keys too, which teaches them. The keys are how a keyboard works them, so
// Tab passes them by.
view Pedal(control: Control, label: Str, icon: icons.Drawing) {
  <button
    class="plain pedal"
    tabindex="-1"
    aria-pressed={input.held.has(control)}
    on.pointerdown={if event.button == 0 { input.hold(:pointer(event.id), control) }}
    on.pointermove={}
    on.pointerup={input.release(:pointer(event.id))}
    on.pointercancel={input.release(:pointer(event.id))}
    on.contextmenu={event.prevent_default()}
  >
    <Icon name={icon}/>{label}
  </button>
}

pub view Pedals() {
  <div class="pedals tilting">
    <Pedal control={:tilt_left} label="Tilt left" icon={icons.arrow_left}/>
    <Pedal control={:tilt_right} label="Tilt right" icon={icons.arrow_right}/>
  </div>
  <div class="pedals rolling">
    <Pedal control={:brake} label="Brake" icon={icons.arrow_down}/>
    <Pedal control={:go} label="Go" icon={icons.arrow_up}/>
  </div>
}

// A browser sends no click for a second finger, so this acts as it's touched. That leaves the
// clicks that no pointer made, which come from a keyboard or a screen reader.
pub view SplashButton() {
  <button
    class="plain splash"
    aria-keyshortcuts="F"
    disabled={not game.can_splash}
    on.pointerdown={if event.button == 0 { game.splash() }}
    on.click={if event.click_count == 0 { game.splash() }}
    on.contextmenu={event.prevent_default()}
  >
    <Icon name={icons.droplets}/>"Splash"
  </button>
}

pub view MuteButton(children: view(), ...button) {
  <Button aria-label="Mute" aria-pressed={sound.is_muted} on.press={sound.toggle()} ...>
    <Icon name={if sound.is_muted { icons.volume_x } else { icons.volume_2 }}/>
    children()
  </Button>
}

// An AlertDialog is one that a press outside doesn't close, though a pause is no alert.
pub view PauseDialog() {
  <dialog.AlertDialog
    class="paper pause"
    role="dialog"
    aria-label="Paused"
    on.close={game.resume()}
  >
    <h2>"Paused"</h2>
    <p>"The potato will wait."</p>
    <Button class="primary" autofocus on.press={game.resume()}>"Carry on"</Button>
    <Button on.press={game.start_over()}>"Start over"</Button>
    <Button on.press={game.leave()}>"All fields"</Button>
    <MuteButton>"Mute"</MuteButton>
  </dialog.AlertDialog>
}
