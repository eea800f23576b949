# Reviews

## 2027-01-08, of c34f1f2

### Bug

**Pause, Mute and New potato ignore a tap while another finger is on the screen.**
- Input: on a touch screen of 390 by 664, open Kitchen Garden, tilt right for 0.3 s and press Go for 0.1 s. Hold Brake with one finger. At 2.7 s, tap Pause with a second finger, and then lift both.
- Right answer: the game pauses, and the potato waits. README.md gives these buttons as the way to pause, start over or mute, and a phone has no other. A player's thumb is on a driving button for most of a drive, and the driving buttons and Splash do take a second finger.
- What it did: nothing, then or when the fingers lifted. The clock ran on, and by 7.0 s Skin had gone from 137°C to 203°C and "Gold by 38 s" had become "No medal". It's the same with the first finger on Go, on Tilt left or resting on the picture. Mute and New potato are ignored in the same way while Go is held. A lone finger pauses.

### For the owner to decide

- **Should a splash on a cool potato be used up?** Face the dish away, start the clock and press F. Skin stays at 20°C, and the splash is gone. The ticket has "every patch of skin at 80°C", but README.md puts the brief's "only rays add heat" first. The ticket's cases can't tell the two apart, since no skin is under 80°C when they splash.
- **Should a poor potato cost a good ghost?** With the browser's storage full, a first Orchard lunch of 0 done was saved by deleting the ghost of the garden's perfect best, without a word. README.md says that ghosts make way for any best.
- **Should the notice of a failed save cover the controls?** With storage blocked, at 390 by 664, "Your changes couldn't be saved on this device" lies over the verdict's buttons, and then over all four driving buttons of the next drive. It was still there after 12 s, though it has a Dismiss button.
- **Do narrow sideways windows matter?** The coach's hint covers most of Mute's icon at 480 by 320, and overlaps that button at 533 by 320 and 600 by 500.

### What was tried

The built page was played in Chromium, with real key, mouse and touch events, and the rules were run with `stet eval`. Nothing else was found wrong.
- The five drives of the ticket's cases, which give its figures. F twice, held, at the gate, while paused, with Caps Lock, Shift and Ctrl, and on Colemak and Russian layouts. The driving keys after the focused Splash button is disabled.
- Splashes on a cold potato and after stands of up to 20 s. Frames of 4 to 33 ms in every field.
- Pausing and starting over during a drag, ten presses of Esc, and the window losing the focus, which pauses.
- Two tabs with better and worse drives, reloads, full and blocked storage, and eight saved lists that were damaged, cut short or extreme.
- The page's real audio signal, which is silent when paused, and through a whole muted drive and its lunch.
- The dashboard in 28 windows, in none of which Splash covers anything, and 2,500 random steps of keys, drags and frames, with no panic.
