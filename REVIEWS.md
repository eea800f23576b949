# Reviews

## 2027-01-08, of c34f1f2

### Bug

**Pause, Mute and New potato ignore a tap while another finger is on the screen.**
- Input: on a touch screen of 390 by 664, open Kitchen Garden, tilt right for 0.3 s and press Go for 0.1 s. Hold Brake with one finger. At 2.7 s, tap Pause with a second finger, and then lift both.
- Right answer: the game pauses, and the potato waits. README.md gives these buttons as the way to pause, start over or mute, and a phone has no other. A player's thumb is on a driving button for most of a drive, and the driving buttons and Splash do take a second finger.
- What it did: nothing, then or when the fingers lifted. The clock ran on, and by 7.0 s Skin had gone from 137°C to 203°C and "Gold by 38 s" had become "No medal". It's the same with the first finger on Go, on Tilt left or resting on the picture. Mute and New potato are ignored in the same way while Go is held. A lone finger pauses.

### For the owner to decide

- **Should a splash on a cool potato be used up?** Face the dish away, start the clock and press F. Skin stays at 20°C, and the splash is gone. The ticket has "every patch of skin at 80°C", but README.md puts the brief's "only rays add heat" first. The ticket's cases can't tell the two apart, since no skin is under 80°C when they splash.
- **Should a poor potato cost a good ghost?** With the browser's storage full, a first Orchard lunch of 0 done was saved by deleting the ghost of the garden's perfect best, without a word. README.md says that ghosts make way for any best.
- **Should the notice of a failed save cover the controls?** With storage blocked, at 390 by 664, "Your changes couldn't be saved on this device" lies over the verdict's buttons, and then over all four driving buttons of the next drive. It was still there after 12 s, though it has a Dismiss button.
- **Do narrow sideways windows matter?** The coach's hint covers most of Mute's icon at 480 by 320, and overlaps that button at 533 by 320 and 600 by 500.

### What was tried

The built page was played in Chromium, with real key, mouse and touch events, and the rules were run with `stet eval`. Nothing else was found wrong.
- The five drives of the ticket's cases, which give its figures. F twice, held, at the gate, while paused, with Caps Lock, Shift and Ctrl, and on Colemak and Russian layouts. The driving keys after the focused Splash button is disabled.
- Splashes on a cold potato and after stands of up to 20 s. Frames of 4 to 33 ms in every field.
- Pausing and starting over during a drag, ten presses of Esc, and the window losing the focus, which pauses.
- Two tabs with better and worse drives, reloads, full and blocked storage, and eight saved lists that were damaged, cut short or extreme.
- The page's real audio signal, which is silent when paused, and through a whole muted drive and its lunch.
- The dashboard in 28 windows, in none of which Splash covers anything, and 2,500 random steps of keys, drags and frames, with no panic.

## 2027-01-08, of 74fd055

The code is as it was for the review above, so that review's bug is still open.

### Bugs

**1. A zoom made on the menu can't be undone in a drive, and can put every button off the screen.**
- Input: on a touch screen of 390 by 664, spread two fingers on the menu, from 100 to 150 pixels apart, about the point (195, 170). That zooms the page to 1.5 times. Tap Kitchen Garden.
- Right answer: the drive's buttons are in sight, or the player can zoom back out or pan to reach them. The menu allows the zoom, and a phone has no other controls.
- What it did: the drive opened still zoomed, with all four driving buttons, Splash, Mute, New potato and Pause off the screen. Pinching and swiping left the view exactly where it was. So the player can't drive, or get back to the menu. The way out that I found was to reload, which keeps the zoom, and pinch on the menu. It's the same sideways, at 740 by 340.

**2. While paused, pressing Mute or New potato does neither, and carries on the drive.**
- Input: open Kitchen Garden, tilt right for 0.3 s, press Go for 0.15 s, and press Esc. Click or tap Mute, which is dimmed but in sight. Try it again with New potato.
- Right answer: Mute mutes and the game stays paused, and New potato starts over. README.md says that R and M do so while paused, and that a player without those letters should "use the buttons". At the least, the potato should go on waiting.
- What it did: the dialog closed and the clock ran, unmuted and with the same potato. Left for 5 s after Mute, Skin went from 33°C to 204°C, and "Gold by 38 s" became "No medal". The dialog has Start over but no Mute, so without an M key there's no way to mute while paused. It's the same with a mouse at 1000 by 640 and one finger at 390 by 664.

### For the owner to decide

- **Should a phone show each field's best?** At 390 by 664, the menu has the stars and the medal, but hides "Best: 0 done, in 18.3 s". No other screen gives an earlier best's count or time, so a player on a phone can't look up the time to beat.
- **Does high contrast matter?** With forced colors on, as in Windows' contrast themes, all four gauges lose their bars. The green band goes with them, while the coach still says "Ease back to the green". The figures stay.
- **Should the number pad's arrows drive?** With Num Lock off, its ↑ does nothing.
- **Should keys work while the notice of a failed save has the focus?** Hold ↑, Tab to its Dismiss button, and let go. Go stays held, even once the notice is dismissed, and ← isn't heard while the focus is there. Clicking Dismiss with the mouse left no key stuck.

### What was tried

The built page was played in Chromium, with emulated touch and no real phone, and the rules were run with `stet eval`. Nothing else was found wrong.
- Double presses of Pause and of the verdict's buttons, clicks and Tab inside the pause dialog, and leaving the page in a drive and coming Back, which finds it paused.
- Slow drags by mouse and finger at pixel ratios of 1, 1.25 and 3, and a drag after Select All.
- All four screens in dark mode, in forced colors, and with the browser's text at 24 pixels.
- Standing in the sun for four minutes at 60 frames a second, and for an hour of the game's clock at 10. The counts add up to 100, frames don't slow, and the heap stays under 6 MB. Starting, pausing and leaving a field 75 times leaves no elements or listeners behind.
- A best that storage had no room for, which is saved by the next lunch once there is, and another tab clearing the storage.
- A standing start every 10 cm of every field, none of which sticks. In 30 random drives, the coach never named shade that wasn't there, or asked for a tilt past the right-hand stop. Tilting away to either side when told to gives 100 done in every field, at the slow edge of the green band.
