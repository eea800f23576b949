// The game's state, and everything that changes it.
import ./input
import ./rules/chauffeur
import ./rules/drive { Drive }
import ./rules/farm { Field }
import ./rules/ghost { Ghost }
import ./rules/records { Lunch }
import ./rules/trail { Trail, longest_trail_ms }
import ./rules/verdict { Tally }
import ./saving

pub type Phase = choosing | driving | paused | slicing | tasting

const shown_first = Field.orchard
const slicing_ms = 2000

pub var phase = Phase.choosing
pub var field = shown_first
pub var drive = Drive(shown_first.course())
pub var ms_at_table = 0
pub live can_splash = @phase == :driving and @drive.can_splash()

// The drive is told of neither of these, so they can't change it.
var trail = Trail()
var ghost: Ghost? = none
pub live ghost_cart = @ghost?.cart_at(@drive.ms)

tested claim @drive.course == @field.course()
tested claim (@phase is :slicing | :tasting) == @drive.has_arrived()

tested claim if @phase != :choosing and @drive.ms <= longest_trail_ms {
  @trail.end_ms() == @drive.ms
}

pub fn start(chosen: Field) {
  input.release_all()
  @field = chosen
  @drive = Drive(chosen.course())
  @trail = Trail()
  saving.catch_up()
  @ghost = saving.load_ghost(chosen, saving.best_in(chosen))
  @phase = :driving
}

pub fn start_over() { start(@field) }

pub fn leave() {
  @drive = Drive(@field.course())
  @ghost = none
  @phase = :choosing
}

pub fn pause() {
  input.release_all()
  if @phase == :driving { @phase = :paused }
}

pub fn resume() {
  if @phase == :paused { @phase = :driving }
}

pub fn tilt_by(angle: F64) {
  if @phase == :driving { @drive.tilt_by(angle) }
}

pub fn splash() {
  claim if @phase != :driving { Drive.splash never called }

  if @phase == :driving { @drive.splash() }
}

pub fn lunch() -> Lunch {
  Lunch { tally: Tally.of_potato(@drive.potato), ms: @drive.ms }
}

fn arrive() {
  saving.save_if_best(@field, lunch(), @trail)
  @ms_at_table = 0
  @phase = :slicing
}

pub fn tick(ms: Int) {
  match @phase {
    :choosing => {
      @drive.advance(chauffeur.controls_for(@drive, @field.pace), ms)
      if @drive.has_arrived() { @drive = Drive(@field.course()) }
    }
    :driving => {
      @drive.advance(input.held, ms)
      @trail.note(@drive.ms, @drive.cart)
      if @drive.has_arrived() { arrive() }
    }
    :slicing | :tasting => {
      @ms_at_table += ms
      if @ms_at_table >= slicing_ms { @phase = :tasting }
    }
    :paused => return
  }
}

// The potato would burn while the player was away, and a key that's let go elsewhere isn't
// reported.
task pause_when_away {
  loop {
    await Window.wait_for(["blur", "visibilitychange"])
    pause()
  }
}
