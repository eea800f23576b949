# Potato in the Dish

Lunch is at the far end of the farm, and the oven is a mirrored satellite dish on a cart. Keep the dish facing the sun as you drive over slopes and molehills, and under trees, clouds and windmills. The wheels turn the spit, so stopping scorches one side and rushing leaves it raw. At the table, the potato is sliced open to show how you did. There are five fields, each with medals to race for.

## Cook a first potato

The game is a web page written in Stet, and needs Node 22.15 or later. Run this, and open http://127.0.0.1:8080.

    stet run --watch

1. Choose Kitchen Garden.
2. Tap → until the hint says "Lined up. Press Go to start cooking."
3. Tap ↑ to keep Pace at about 8 km/h, in the gauge's green band, and tilt whenever the hint tells you to. At the table, the verdict is "A perfect potato".

To see it go wrong, start over and just hold ↑. The verdict is then "You could still plant it", with 100 raw, in 18.3 s. The green band is a good speed if your aim is good, so go slower if it isn't. Tilt away once the hint says that the potato is cooked, or it may burn.

| To | Press | Or |
|-|-|-|
| Tilt the dish | ← → or A D | drag the picture sideways, or hold the buttons |
| Go and brake | ↑ ↓ or W S | hold the buttons |
| Splash the potato | F | use the Splash button |
| Pause, start over or mute | Esc, R or M | use the buttons at the top |

## The rules

This is the game's only list of rules. One that's marked **Proved** holds for every input, and **the rest are only tested,** apart from those under [Checked only by hand](#checked-only-by-hand). The proofs all stop at the same places:

- The page around the rules is only tested. That includes what it shows and saves, the time and the controls that it gives a drive, and that you keep the same potato until you start over. What's proved of the page rests on Stet's model of a page, which is experimental.
- They don't rule out a panic, and most say nothing about a call that ends in one.
- What's proved of every change to a potato or a drive covers their methods, which are all that changes them today. It wouldn't cover a plain function that was added to potato.stet or drive.stet.

### Driving

- The clock starts when you first press Go, and nothing cooks until then, so there's time to line up. There's no time limit.
- The cart has no reverse, and doesn't roll backward.
- **Proved:** The dish never passes its stops, nor the cart its top speed. The clock never counts more time than the drive is given.
- Every field can be cooked perfectly with the four controls. Either edge of the green band earns two stars, or three if you tilt away when you're told to.
- Rushing or stopping spoils the potato, and so does keeping the marked pace without tilting. Creeping along without tilting is a fair way for a beginner to win.

### Sunlight and cooking

- **Proved:** Only rays that reach the dish unshaded and reflect onto the potato add heat. A ray lands exactly when it strikes the mirror's face, meets no shade and no part of the potato first, and reflects onto the potato. So sun that falls straight on the potato adds nothing.
- **Proved:** Every tree's leaves, every cloud and every sail count as shade, wherever they are at that moment.
- The potato shades the middle of the dish. Trunks, towers, the fence, the barn and the hen cast no shade.
- **Proved:** The potato starts cold, and stays cold and raw until a ray lands. Its total heat never gains more than the rays bring while the clock runs. Their heat does arrive, and each step of up to 20 ms loses at most one part in 500 of the total to the air. The compiler checks that nothing else on the page bakes a potato.
- Heat that's already in the potato goes on spreading and cooking in the shade.
- **Proved:** A patch only cooks or chars while it's hot. A cooked patch never becomes raw again, and a burnt one stays burnt.

The proofs don't say which patch a ray warms, how heat spreads, or how much of it cooks or burns a patch. Nor do they say where the dish, the rays and the shade are, which the tests compare with a slow model that inches a speck of light along. The game takes for granted that the ground never blocks a ray, and that no shade comes between the mirror and the potato. The tests sample that every 12 cm of each field, at 13 tilts, and at leans up to the worst that any driving could cause.

### The verdict

- **Proved:** The raw, done and burnt counts are those of the potato's 100 patches, and add up to 100. The verdict goes by them alone. It gives three stars for 100 done, two from 85 and one from 60.
- **Proved:** A verdict with no stars is "burnt and raw" exactly when at least 10 patches are burnt and 10 raw. Any other verdict under two stars blames the greater fault, or the burning in a tie. None blames a fault that the potato hasn't got. Its words and its advice are only tested.
- In a short window, the medal and the counts come before the advice, so that they open in sight.

### The splash

Each potato comes with one splash of water, to get it out of trouble. An unused one isn't carried over.

- **Proved:** A splash works exactly when it's unused, the clock has started and the table isn't reached. Only splashing uses it up, nothing brings it back, and one that's refused changes nothing.
- **Proved:** The page never splashes while paused, or outside a drive. The compiler checks that it has no other way to splash a potato.
- **Proved:** It cools each patch of skin that's over 80°C to 80°C at once, and is used up even if none is that hot. It changes nothing else of the potato, so it warms nothing and undoes no cooking or charring. Nor does it change the cart, the dish, the rays or the clock.
- From there the potato cooks as usual, and earns stars, a medal, a best and a ghost like any other. The tests pin two whole drives that have no splash, to the last unit of heat.
- The Splash button is disabled whenever a splash would be refused. It acts as soon as it's touched, even while another finger holds a driving button.
- There's a short spray, which casts no shade, and a hiss. Both go by the drive's clock, so a pause holds them. A ghost shows no spray.

### The gauges and the route strip

- **Proved:** Skin goes by the hottest patch of skin. Middle goes by the least cooked of the four middle patches, and isn't 100% while one is raw. It says "done" exactly when all four are done, and "burnt" exactly when any is burnt. The Sun and Pace figures, and turning heat into °C, are only tested.
- The green band on the Pace gauge reaches 0.4 m/s to either side of the field's marked pace.
- The strip's bars show how much sun the potato got along the way, and the verdict's strip has only those.
- **Proved:** A stretch that's marked as scorched has a bar tall enough to see. Which stretches are marked is only tested.
- In a drive, the strip also shows the ghost, every molehill, and where trees leave a well-aimed dish under 70% Sun. Fainter stretches are where clouds or sails may. The tests compare these with the rays that cook, to within half a meter.

### The coach

The coach gives one hint at a time. Those for a cooked potato, scorching, tilting and the gate come first. After them, it shows the first of these that applies.

| When | Hint | Tone |
|-|-|-|
| Sun is under 70%, at any speed | In the shade. Hurry through! | calm |
| More than 1 m/s over the marked pace | Too fast to cook. Ease off. | urgent |
| Past the top of the green band | A bit fast. Ease back to the green. | calm |
| Under 0.2 m/s | The spit has stopped. Keep rolling! | urgent |
| Otherwise | Sizzling. Tap Go to hold a steady pace. | calm |

- **Proved:** It says "Cooked!" exactly when no patch is raw, even if some are burnt. Until then, it says "scorching" exactly when a patch is hot enough to char. Cooked or not, its hint is urgent whenever a patch is that hot.
- **Proved:** It never says "Sizzling" past the band, and says "A bit fast" or "Too fast" only there, with Sun at 70% or more. Once you're under way, it always says the right one of the two there, unless the potato is cooked or scorching.
- The other hints, all their words, and that the band is drawn where the coach has it are only tested.

### Medals

| Field | Gold | Silver | Bronze |
|-|-|-|-|
| Kitchen Garden | 38 s | 44 s | 55 s |
| The Orchard | 46 s | 56 s | 80 s |
| Molehill Meadow | 40 s | 49 s | 60 s |
| Windmill Hill | 44 s | 52 s | 70 s |
| Late Lunch | 45 s | 55 s | 75 s |

- **Proved:** A potato with no raw or burnt patch earns the best medal whose time it meets or beats, and any other earns none. Medals go by the time to the nearest tenth, with a half going up, so 38.049 s is gold in the garden and 38.050 s is silver. The table's times, and that times are shown with the same rounding, are only tested.
- **Proved:** The clock offers the best medal whose time hasn't passed, or none once a patch has burnt. With none to offer it says "No medal", and the drive goes on, which is only tested.
- **Proved:** Entering a later result never lowers a field's medal.
- The menu shows each best's medal. The verdict shows that drive's, and what the next one needs.
- Gold can be won in every field, by hurrying through the shade.

### Bests

Your browser keeps your best potato from each field, even if another tab saves one during your drive.

- **Proved:** Given a field's best and a new result, the game keeps whichever has more patches done, or the quicker of two that are equal. Every other field stays as it was. A result counts as a new best exactly when it changes the field's best.
- **Proved:** The page only enters a result when your own drive has reached the table. The compiler checks that only arriving and muting write to the browser's storage. That every finished drive is entered under its own field, saved and read back is only tested.
- **Proved:** No best has a time under 15 s. A saved list is checked for that as it's read, and a new result on every call. That no real drive is so quick is only tested, and the shortest field takes 16.7 s at top speed.
- A saved best is damaged if it can't be read, is quicker than that, or has counts that don't add up to 100. It counts as none for its own field, and the next save drops it. It never hides or loses another field's best.
- If the saved text isn't a list of bests at all, the menu shows none and the next lunch starts a new list. The old text is then kept under `records.unread`.
- If a best or the mute setting can't be saved, a notice says so, and covers no button, gauge, count, clock or hint. It stays on every screen until you dismiss it or a later save works, and comes back if another fails.

### The ghost

The ghost is a see-through cart that replays the drive that was the field's best when you began, even if another tab saves a better one meanwhile. It goes by your clock, so it waits at the gate until you press Go, stops when you pause, and stays at the table. The gap to it is beside the clock, and it changes nothing about your drive.

- **Proved:** A best can have a ghost exactly when it has a star and took five minutes or less, by the exact time and not the time as shown.
- Such a new best is saved with its ghost, and any other new best leaves its field without one. A drive that's worse, equal or abandoned changes nothing.
- **Proved:** A ghost that's loaded has the counts and the time of the best that it was loaded for. The compiler checks that one is only loaded as a drive begins. That the next drive gets it, and where it stands, leans and tilts, are only tested.
- A saved ghost is checked as it's read, and refused if its checksum is wrong or its times are out of order.
- A ghost never costs you a best. A best whose ghost is missing or damaged still counts, with its medal, and one whose ghost doesn't fit is saved without it. If ghosts have taken the room that a new best needs, they're given up one at a time until it fits, starting with that field's own.

### Pausing

- One press of Esc pauses a drive, whichever tooltip shows, and so does leaving the window.
- The clock and the potato wait until you choose to carry on, with Esc or "Carry on". A press outside the dialog does nothing.
- The buttons at the top are hidden meanwhile, and the dialog has its own Mute and Start over. R and M do what those do, and muting leaves the game paused.

### Keys and buttons

- A control is held only while a key or a finger holds it, and the driving keys work wherever in the page the focus is. Muting releases nothing that you hold.
- W, A, S and D go by their place on the keyboard. Where one of them types R, M or F, as on Colemak, it only drives.
- R, M and F go by the letter, so use the buttons on a layout that lacks them. Each acts once however long it's held, as do Esc, Enter and Space.
- The buttons at the top, in the pause dialog and on the verdict act once for a tap, wherever your other fingers are. They act as the finger lifts, so a press that slides off does nothing. The menu's buttons take a lone finger, since two there are a pinch.
- The menu, the pause dialog and the verdict can be zoomed, and the zoom carries into the drive. While the page is zoomed in, pinching the picture zooms it back out. Otherwise the picture only drags, and nothing zooms while a finger holds a driving button.

### Sound

- A drive has a sizzle, a hum and bells for lunch, and a muted game makes no sound. The compiler checks that only speakers.stet uses the browser's audio, and the tests listen with fake speakers.
- Muting, from this tab or another, stops the bells and a splash's hiss at once. The sizzle and the hum fade out in about half a second.

## Checked only by hand

The game has been tried only in Chromium. All touch was emulated, and nothing was tried on a real phone.

- What the real speakers play was measured by hand.
- A test's zoom ends as its fingers lift, so the tests only check that the picture allows a pinch exactly while the page is zoomed. That a pinch then zooms back out, and that a held driving button stops it, were tried by hand.
- No test can put the focus outside the game's own elements, so the driving keys were tried there by hand.
- Hiding the tab is tested to pause the game. Moving to another window isn't, since the test browser has no step for that.
- The tests read the colors of the plate, the spray, a cloud and a windmill's sails. The other scenery was checked by eye.

## Limits

- A small window's menu leaves out a best's count and time.
- The hint may overlap Mute in a narrow sideways window.
- At 320 by 480, the notice of a failed save can cover part of the potato.
- Forced colors hide the gauges' bars.
- The number pad doesn't drive.

## The code

    stet prove    # proves the claims
    stet test     # runs the tests, and needs Chromium

| In site/src | What's there |
|-|-|
| rules/ | The game and its claims, with no vars or views |
| paint/ and views/ | What's drawn on the canvases, and the markup |
| game.stet | The drive, and which screen shows |
| keyboard.stet and input.stet | What each key does on each screen, and which controls are held |
| saving.stet and unsaved.stet | The bests and ghosts in the browser, and what it wouldn't keep |
| sound.stet and speakers.stet | When each sound plays, and how it's made |
| testing/ and rules/drivers.tests | The steps and the drivers that tests share |

A module's tests are beside it. Pausing, the splash, ghosts and layout each span several modules, and have a test file of their own.

The page uses Stet's look, icons, dialog and tooltips, and Stet's pages are experimental. It takes only the names of keys from widgets/shortcuts, whose listener reports presses and not how long a key is held. The hint isn't a toast, since it lasts for as long as it's true. Nor is the notice of a failed save, since a toast floats over whatever is in its corner. The Splash button has no tooltip, which would lie over Go. The medals are drawn by hand and aren't icons, so that the three match and each has its own outline and numeral.
