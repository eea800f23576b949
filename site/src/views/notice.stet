// Says that a save failed. Each screen draws it where it has room, so that it covers nothing.
import icons { Icon }
import ../unsaved
import ./button { Button }

pub view SaveNotice() {
  if unsaved.words is some(words) {
    <div class="notice" role="alert">
      {words}
      <Button class="icon ghost" aria-label="Dismiss" on.press={unsaved.dismiss()}>
        <Icon name={icons.x}/>
      </Button>
    </div>
  }
}
