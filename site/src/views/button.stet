// A button that takes a tap from any finger, where a browser only sends a click for a lone one.
import browser
import ../rules/geometry { Point, point }

// A finger that strays farther than this many pixels is sliding, and not tapping.
const most_wobble = 15.0

data Landing { spot: Point, zoom: F64? }

fn spot_of(touch: Touch) -> Point { point(touch.screen_x, touch.screen_y) }

fn is_over(touch: Touch, element: HTMLElement) -> Bool {
  box = element.get_bounding_client_rect()
  box.left <= touch.client_x <= box.right and box.top <= touch.client_y <= box.bottom
}

pub view Button(on.press, children: view(), ...button) {
  // These are the fingers that landed here, and may yet be tapping.
  var landings = Map<Int, Landing>()

  fn land(event: TouchEvent) {
    for touch in event.changed_touches {
      @landings[touch.identifier] = Landing {
        spot: spot_of(touch),
        zoom: window.visual_viewport?.scale,
      }
    }
  }

  fn slide(event: TouchEvent) {
    for touch in event.changed_touches {
      landing = @landings.get(touch.identifier) else continue
      if (spot_of(touch) - landing.spot).length() > most_wobble {
        _ = @landings.swap_remove(touch.identifier)
      }
    }
  }

  fn lift(event: TouchEvent, element: HTMLElement) {
    for touch in event.changed_touches {
      landing = @landings.swap_remove(touch.identifier) else continue

      // A finger that keeps still can be half of a pinch.
      if is_over(touch, element) and window.visual_viewport?.scale == landing.zoom {
        // Otherwise a lone finger's click would follow, and land on whatever is here by then.
        if event.cancelable { event.prevent_default() }
        on.press()
      }
    }
  }

  // These aren't pointer events, which stop for every finger once one of them begins to scroll.
  fn hear_fingers(element: HTMLElement) {
    element.on_touchstart(event => land(event), passive: true)
    element.on_touchmove(event => slide(event), passive: true)
    element.on_touchend(event => lift(event, element))
    element.on_touchcancel(_ => @landings.clear())
  }

  <button on.mount={hear_fingers(element)} on.click={on.press()} ...>children()</button>
}
