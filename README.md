# Potato in the Dish

Lunch is at the far end of the farm, and the oven is a mirrored satellite dish on a cart. Keep the dish facing the sun as you drive over slopes and molehills, and under trees, clouds and windmills. The wheels turn the spit, so stopping scorches one side and rushing leaves it raw. At the table, the potato is sliced open to show how you did. There are five fields, and your browser keeps your best potato from each. Once you can cook a perfect one, race for a medal against the ghost of your best drive.

| To | Press | Or |
|-|-|-|
| Tilt the dish | ← → or A D | drag the picture sideways, or hold the buttons |
| Go and brake | ↑ ↓ or W S | hold the buttons |
| Splash the potato, once | F | use the Splash button |
| Pause, start over or mute | Esc, R or M | use the buttons at the top |

W, A, S and D go by their place on the keyboard. Where one of them types R, M or F, as on Colemak, it only drives.

The green band on the Pace gauge is a good speed if your aim is good. Go slower if it isn't. Tilt away once the coach says that the potato is cooked, or it may burn.

It's written in Stet, whose pages are experimental. It has been tried only in Chromium.

    stet run --watch    # serves the page, and needs Node 22.15 or later
    stet prove          # proves the claims
    stet test           # runs the tests, and needs Chromium

## The buttons and the keys

- **The buttons at the top, in the pause dialog and on the verdict act once for a tap, wherever your other fingers are.** They act as the finger lifts, so a press that slides off does nothing. Muting releases nothing that you hold. The menu's buttons take a lone finger, since two there are a pinch.
- **While the page is zoomed in, pinching the picture zooms it back out.** The menu, the pause dialog and the verdict can all be zoomed, and the zoom carries into the drive. Otherwise the picture only drags, and nothing zooms while a finger holds a driving button.
- **A paused potato waits until you choose to carry on,** with Esc or "Carry on". A press outside the dialog does nothing. The buttons at the top are hidden meanwhile, and the dialog has its own Mute and Start over.
- **The driving keys work wherever in the page the focus is,** and a control is held only while a key or a finger holds it.
- **If a best or the mute setting can't be saved, a notice says so, and covers no button, gauge, count, clock or hint.** It stays on every screen until you dismiss it or a later save works, and comes back if another fails.

## The splash

Each potato comes with one splash of water, to get it out of trouble. An unused one isn't carried over.

- **It cools the skin to 80°C at once, however hot it was.** It doesn't touch the patches under the skin, undoes no cooking or charring, and never moves the cart, the dish or the clock. From there the potato heats and cooks as usual.
- **It never warms anything.** A patch of skin that's already under 80°C stays as it is, and the splash is used up all the same. The ticket said that every patch of skin is left at 80°C, but the brief says that only rays add heat, and that rule comes first.
- **It works from when the clock starts until you reach the table, but not while paused.** At any other time it does nothing and isn't used up. The button is disabled whenever a splash would be refused.
- **F follows the same keyboard rules as R and M.** The button acts as soon as it's touched, even while another finger holds a driving button.
- **There's a short spray, which casts no shade, and a hiss unless the game is muted.** Both go by the drive's clock, so a pause holds them.
- **A splashed drive earns stars, medals, a best and a ghost like any other.** Its ghost shows no spray.

## Racing

A perfect potato earns the best medal whose time it meets or beats, and any other potato earns none. Times are shown to the nearest tenth, with a half going up, and medals go by the time as shown. So 38.049 s is gold in the garden, and 38.050 s is silver.

| Field | Gold | Silver | Bronze |
|-|-|-|-|
| Kitchen Garden | 38 s | 44 s | 55 s |
| The Orchard | 46 s | 56 s | 80 s |
| Molehill Meadow | 40 s | 49 s | 60 s |
| Windmill Hill | 44 s | 52 s | 70 s |
| Late Lunch | 45 s | 55 s | 75 s |

- **The menu shows each best's medal,** and no later drive lowers it. The verdict shows that drive's medal, and what the next one needs.
- **The clock shows the best medal that's still open.** It says "No medal" once bronze has passed or a patch has burnt, and the drive goes on.
- **The ghost is the drive that was the field's best when you began,** even if another tab saves a better one meanwhile. It's a see-through cart that goes by your clock, so it waits at the gate until you press Go, stops when you pause, and stays at the table. The gap to it is beside the clock. It changes nothing about your drive.
- **A new best is saved with its ghost if it has a star and took five minutes or less.** Any other new best leaves its field without a ghost. A drive that's worse, equal or abandoned changes nothing.
- **A ghost never costs you a best.** A best whose ghost is missing or damaged still counts, with its medal. If the browser has no room for a ghost, the best is saved without it.
- **The route strip shows the road ahead:** the ghost, every molehill, and the stretches where trees shade a well-aimed dish. Fainter stretches are where clouds or sails may. Gold takes hurrying through the shade.

## What the owner has settled

- **A perfect potato needn't take tilting.** Creeping is a fair way for a beginner to win, and the stars come from the three counts alone.
- **A best that can be read is never hidden or lost because another one is damaged.** One that can't be read counts as none for its own field, and the next save drops it. So does one with a time under 15 s, since no cart can cross a field that fast. If the saved text can't be read as a list of bests at all, as when it isn't JSON, the menu shows none and the next lunch starts a new list. The old text is then kept under `records.unread`.
- **The coach agrees with the green band.** It never says "Sizzling" above the band, and never tells you to slow down within the band or in the shade. The hints for a cooked potato, scorching, tilting and the gate come first. After those, it shows the first of these that applies:

  | When | Hint | Tone |
  |-|-|-|
  | Sun is under 70%, at any speed | In the shade. Hurry through! | calm |
  | More than 1 m/s over the marked pace | Too fast to cook. Ease off. | urgent |
  | Past the top of the band, which is 0.4 m/s over | A bit fast. Ease back to the green. | calm |
  | Under 0.2 m/s | The spit has stopped. Keep rolling! | urgent |
  | Otherwise | Sizzling. Tap Go to hold a steady pace. | calm |

- **One press of Esc pauses, whichever tooltip shows, and R and M work while paused.** R does what Start over does. M mutes or unmutes, and the game stays paused. A held key acts once, and a driving key is never a shortcut. On a layout without the letters R and M, use the buttons.
- **A muted game makes no sound.** Muting stops the bells and a splash's hiss at once, and the sizzle and the hum fade out in about half a second.

## The rules

The proofs are about the game's rules, and they all stop at the same places:
- **The page around the rules is only tested.** That includes what it shows and saves, the time and the controls that it gives a drive, that a pause stops the clock, and that you keep the same potato until you start over. Where a line below does prove something of the page, it rests on Stet's model of a page, which is experimental.
- **They don't rule out a panic,** and most say nothing about a call that ends in one.
- **What's proved of every change to a potato or a drive covers their methods,** which are all that changes them today. It wouldn't cover a plain function that was added to potato.stet or drive.stet.

**Only rays that reach the dish unshaded and reflect onto the potato add heat.**
- Proved of a ray: it lands exactly when it strikes the mirror's face, meets no shade and no part of the potato first, and reflects onto the potato. Every tree's leaves, every cloud and every sail count as shade, wherever they are at that moment.
- Proved of a drive: the potato starts cold, and stays cold and raw until a ray lands. Its total heat never gains more than the rays bring while the clock runs. Their heat does arrive, and each step of up to 20 ms loses at most one part in 500 of the total to the air. A patch only cooks or chars while it's hot. The clock never counts more time than the drive is given. The compiler checks that nothing else on the page bakes a potato.
- Proved of the cart: the dish never passes its stops, nor the cart its top speed.
- Only tested: where the dish, the rays and the shade are, and where they meet, which is compared with a slow model that inches a speck of light along. So is which patch a ray warms, and how heat spreads from there.
- Only tested: that the ground never blocks a ray, and that no shade comes between the mirror and the potato, both of which the game takes for granted. The tests sample each field every 12 cm, at 13 tilts, and at leans up to the worst that any driving could cause.

**A cooked patch never becomes raw again.**
- Proved of every change to a potato or a drive. A burnt patch stays burnt, too.
- Only tested: how hot a patch has to be to cook or to burn, and for how long.

**The raw, done and burnt patches add up to the whole potato, and the verdict comes from those counts.**
- Proved: the three counts are those of the potato's 100 patches, and add up to 100. The verdict goes by them alone. It gives three stars for 100 done, two from 85 and one from 60.
- Proved: a verdict with no stars is "burnt and raw" exactly when at least 10 patches are burnt and 10 raw. Any other verdict under two stars blames the greater fault, or the burning in a tie. None blames a fault that the potato hasn't got.
- Checked at run time: saved counts that don't add up to 100 are refused.
- Only tested: the verdict's words and the advice.

**A potato gets one splash at most, which only cools its skin.**
- Proved: a drive begins with one splash, only splashing uses it up, and nothing brings it back. It works exactly when it's unused, the clock has started and the table isn't reached. A splash that's refused changes nothing.
- Proved: it cools each patch of skin that's over 80°C to 80°C. It changes nothing else of the potato, nor the cart, the dish, the rays or the clock.
- Proved of the page: it never splashes while paused, or outside a drive. The compiler checks that it has no other way to splash a potato.
- Only tested: that F and the button splash, when the button is disabled, the spray and the hiss, and that a splashed drive earns its medal, best and ghost.
- Only tested: that a drive without a splash is as it was before the game had one. Two whole drives are compared, to the last unit of heat.

**The best potato from each field is kept.**
- Proved: given a field's best and a new result, the game keeps whichever has more patches done, or the quicker of two that are equal. Every other field stays as it was.
- Proved: no best, whether it's read or entered, has a time under 15 s. A saved list is checked for that as it's read, and a new result is checked on every call.
- Only tested: that no real drive is that quick, and that an intact best of 15 s or more is read back. Even at top speed all the way, the shortest field takes 16.7 s.
- Proved of the page: a result is only entered when your own drive has reached the table. The compiler checks that only arriving and muting write to the browser's storage.
- Only tested: that every finished drive is entered under its own field, saved and read back. The tests drive all five fields, have a second tab save a best meanwhile, and read generated mixes of intact and damaged bests.

**The dashboard tells the truth about the potato.**
- Proved of the gauges: Skin goes by the hottest patch of skin. Middle goes by the least cooked of the four middle patches, and isn't 100% while one is raw. It says "done" exactly when all four are done, and "burnt" exactly when any is burnt. A stretch of the route that's marked as scorched has a bar tall enough to see.
- Proved of the coach: it says "Cooked!" exactly when no patch is raw, even if some are burnt. Until then, it says "scorching" exactly when a patch is hot enough to char. Cooked or not, its hint is urgent whenever a patch is that hot.
- Proved of the coach's word on speed: it never says "Sizzling" at more than 0.4 m/s over the pace. It says "A bit fast" or "Too fast" only past that speed, with Sun at 70% or more. Once you're under way, it always says the right one of the two there, unless the potato is cooked or scorching.
- Only tested: the Sun and Pace figures, turning heat into °C, the other hints and all their words, which stretches are marked, and that the green band is drawn where the coach has it.

**A medal is given exactly when the potato is perfect and in time, and no later drive lowers it.**
- Proved: a drive earns the best medal whose time it meets, to the nearest tenth, if no patch is raw or burnt, and otherwise earns none. The clock offers the best medal whose time hasn't passed, or none once a patch has burnt. Entering a result lowers no field's medal.
- Only tested: the table of times, the words, and that gold can be won in every field.

**The ghost is the best that the drive began with, changes nothing, and never costs a best.**
- Proved: a result counts as a new best exactly when it changes the field's best. It can have a ghost exactly when at least 60 patches are done in five minutes or less. If a ghost is loaded, it has the counts and the time of the best that it was loaded for. The compiler checks that a ghost is only loaded as a drive begins.
- Checked at run time: a saved ghost whose checksum is wrong, or whose times are out of order, is refused.
- Only tested: that a ghost is saved for a new best and no other drive, and that the next drive gets it. So is where it stands, leans and tilts, with generated driving and frames of 1 to 100 ms.
- Only tested: that it changes nothing, and never costs a best. One test finds the same potato and time with a ghost as without. Others fill Chromium's real storage, and check that the best is saved all the same.
- Only tested: the strip's shade, which is compared with the rays that cook, to within half a meter.

**A muted game makes no sound.**
- The compiler checks that only speakers.stet uses the browser's audio.
- Only tested: with fake speakers, a muted drive has no sizzle, hum, hiss or bell, and an unmuted one has all four. Muting at any second of a drive or its lunch, from this tab or another, stops whatever is playing, and M stops a hiss partway.
- Not tested: what the real speakers then play. That was measured by hand in Chromium.

**The buttons and the keys work as described above.** None of this is proved.
- Tested: every button at the top, in the pause dialog and on the verdict, by mouse, by a lone finger and beside another finger. So are presses outside the pause dialog, the driving keys with the focus on each button of a drive, and the notice's place on the menu, the drive and the verdict in eleven windows.
- **The fix for zooming could only be checked by hand,** since a test's zoom ends as its fingers lift. The tests check that the picture allows a pinch exactly while the page is zoomed. That a pinch then zooms back out, and that a held driving button stops it, were tried in Chromium.
- The second finger, the pause, the notice and the 15 s limit all have tests, apart from one detail. No test can put the focus outside the game's own elements, so the driving keys were tried there by hand.
- All touch was emulated, in the tests and by hand. Nothing was tried on a real phone.

The rest is only tested: that every field can be cooked perfectly with the four controls, that either edge of the green band earns two stars, and three for a driver who tilts away when told to, that rushing or stopping spoils the potato, as does keeping the marked pace without tilting, and the page itself. The page tests press every key and button in the table above, hold keys down, press Esc under each tooltip, drag and splash with a second finger on the screen, play whole drives, look at each screen and at five verdicts' medals and counts in five small windows, and read the colors of the plate, the spray, a cloud and a windmill's sails. The other scenery was checked by eye.

Hiding the tab is tested to pause the game, but moving to another window isn't, since the test browser has no step for that.

## What the brief left open

- Nothing cooks until you first press Go, so there's time to line up. Leaving the window pauses the game.
- The cart has no reverse, and doesn't roll backward.
- Sun that falls straight on the potato adds no heat, and the potato shades the middle of the dish.
- Leaves, clouds and sails cast shade. Trunks, towers, the fence, the barn and the hen don't.
- Heat that's already in the potato goes on spreading and cooking in the shade.
- There's no time limit. The best potato is the one with most patches done, and time settles a tie.
- A ghost's five minutes go by the exact time, and not the time as shown.
- If ghosts have taken the room that a new best needs, they're given up one at a time until it fits, starting with that field's own.
- The strip counts as shade wherever a well-aimed dish gets under 70% Sun, as the coach does. The verdict's strip has only the sun bars.
- In a short window, the verdict's medal and counts come before its advice, so that they open in sight.

## Limits

- A small window's menu leaves out a best's count and time.
- The hint may overlap Mute in a narrow sideways window.
- At 320 by 480, the notice of a failed save can cover part of the potato.
- Forced colors hide the gauges' bars.
- The number pad doesn't drive.

## The code

In site/src, rules/ has the game and its claims, with no vars or views. paint/ draws on the canvases, and views/ has the markup. game.stet, input.stet and sound.stet hold the state, ghosts.stet keeps the ghosts in the browser, unsaved.stet notes what the browser wouldn't keep, keyboard.stet says what the driving keys, R, M and F do, and speakers.stet makes the sounds.

The page uses Stet's look, icons, dialog, tooltips and shortcuts. The driving keys don't go through widgets/shortcuts, which reports presses and not how long a key is held. Nor does Esc. app.stet hears both at the window, so that the focus doesn't matter and no tooltip takes them. The line of coaching isn't a toast, since it lasts for as long as it's true and not for a set time. Nor is the notice of a failed save, since a toast floats over whatever is in its corner. The Splash button has no tooltip, which would lie over Go. The medals are drawn by hand and aren't icons, so that the three match and each has its own outline and numeral.
