# Potato in the Dish

Lunch is at the far end of the farm, and the oven is a mirrored satellite dish on a cart. Keep the dish facing the sun as you drive over slopes and molehills, and under trees, clouds and windmills. The wheels turn the spit, so stopping scorches one side and rushing leaves it raw. At the table, the potato is sliced open to show how you did. There are five fields, and your browser keeps your best potato from each.

| To | Press | Or |
|-|-|-|
| Tilt the dish | ← → or A D | drag the picture sideways, or hold the buttons |
| Go and brake | ↑ ↓ or W S | hold the buttons |
| Pause, start over or mute | Esc, R or M | use the buttons at the top |

The green band on the Pace gauge is a good speed if your aim is good. Go slower if it isn't.

It's written in Stet, whose pages are experimental. It has been tried only in Chromium.

    stet run --watch    # serves the page, and needs Node 22.15 or later
    stet prove          # proves the claims
    stet test           # runs the tests, and needs Chromium

## The rules

**Only rays that reach the dish unshaded and reflect onto the potato add heat.**
- Proved: a ray lands exactly when it strikes the mirror's face, no shade and no part of the potato is met first, and its reflection meets the potato. A potato starts cold, and in each step of a drive it gains no more heat than those rays bring.
- Only tested: the geometry that says where a ray meets an oval or the mirror, which is compared with a slow model that inches a speck of light along. So is which patch a ray warms, and that the light does cook it. Rays aren't traced against the ground, and a test drives each field to check that no hill is in their way.

**A cooked patch never becomes raw again.**
- Proved of every method that changes a potato or a drive. A burnt patch stays burnt, too.

**The raw, done and burnt patches add up to the whole potato, and the verdict comes from those counts.**
- Proved: the three counts are those of the potato's 100 patches, and add up to 100. The verdict is given nothing else. It has three stars just when every patch is done, two from 85 and one from 60, and it never blames a fault that the potato hasn't got.
- Only tested: which of the poorer verdicts is chosen, and the advice.

It's also proved that entering a result never lowers any field's best count of done patches.

The rest is only tested: that every field can be cooked perfectly with the four controls, that rushing or stopping spoils the potato, as does keeping the marked pace without tilting, and the page itself. The page tests play whole drives, and compare the colors on the plate with the printed counts. The scenery was checked by eye. No test listens to the sound.

## What the brief left open

- Nothing cooks until you first press Go, so there's time to line up. Leaving the window pauses the game.
- The cart has no reverse, and doesn't roll backward.
- Sun that falls straight on the potato adds no heat, and the potato shades the middle of the dish.
- Leaves, clouds and sails cast shade. Trunks, towers, the fence, the barn and the hen don't.
- Heat that's already in the potato goes on spreading and cooking in the shade.
- There's no time limit. The best potato is the one with most patches done, and time settles a tie.

## The code

In site/src, rules/ has the game and its claims, with no vars or views. paint/ draws on the canvases, and views/ has the markup. game.stet, input.stet and sound.stet hold the state.

The page uses Stet's look, icons, dialog, tooltips and shortcuts. The driving keys don't go through widgets/shortcuts, which reports presses and not how long a key is held. The line of coaching isn't a toast, since it lasts for as long as it's true and not for a set time.
