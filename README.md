# Light Through the Ice Gate

A puzzle about diffraction. Each gate of an ice citadel hides an emblem of pinholes. You shine a
beam through it, and work out the holes from the fringes and stars on the wall, in as few exposures
as you can.

1. Choose a color, and drag over the ice to close the shutter on part of the emblem. **Expose**
   gives you one picture.
2. Click your own plate to punch holes, and drag to move them. It gets the same beam and shutter for
   free, and a gauge says how alike the two lights are.
3. When they agree, **try it in the gate**.

There are nine gates, and random wild ones after that. The forge shows any pattern in moonlight, and
seals it in a link for a friend. Your progress stays in your browser. "How to play" explains the
stripes, and lists the keys.

It's written in Stet, whose pages are experimental. It has been tried only in Chromium.

    stet run --watch    # serves it at http://127.0.0.1:8080
    stet test           # needs Node 22.15 or later, and Chromium
    stet prove
    stet release        # writes the site to site/dist

## The rules, and how each is kept

**Holes occupy whole grid cells.** A hole is a cell of a 7 by 7 grid, and there's no way to write one
that's anywhere else. It's proved that no cell is punched twice.

**Both plates use the same wave calculation.** There's only one, which takes a plate and a shutter.
It counts the lit holes and their spacings in whole numbers, so lights are compared exactly. It's
proved that the emblem's light comes from it. That the page gives it your plate with the same
shutter is tested, and so are the counts. The brightness on the wall is only tested, against a
textbook sum of waves, on generated plates.

**Shifted or half-turned answers are accepted until a shutter test has told them apart.** These are
proved, for every emblem, answer and list of exposures:

- An answer is accepted exactly when it's the emblem, shifted, half-turned, both or neither, and it
  casts the emblem's light in every exposure that used the shutter.
- An exposure with the shutter open can never tell such an answer from the emblem.
- The emblem itself is never refused, and an answer whose light differs in any exposure always is.
- When a refusal comes with an exposure, the two lights really differ in that one.

**Hints name only a spacing that really occurs between two hidden holes.** That's proved of every
hint in a round, and is checked again when a saved round is read. A hint's words and its sketch are
only tested, as is that hints don't run out early.

It's also proved that no exposure or hint is recorded twice, that a shut gate gives out the emblem's
light only for settings that have been exposed, and that "Start over" runs only after a yes. The
gauge, the stars, links, saving, and all that the page draws and does with a pointer are only tested.

## Where the brief was silent

- A pinhole is round and sits in the middle of its cell, which is what makes the stars repeat.
- A color changes only how widely the pattern spreads, as it would with real light.
- The shutter has four blades, so it leaves a rectangle uncovered.
- A hint costs as much as an exposure. Trying the gate is free, and so is a picture already taken.
- A few different shapes cast exactly the same light. Only the emblem's own shape opens the gate.
- The number of holes is given, and so is the number that each picture lights.
- A gate's score is final once it opens, since you then know its answer. "Start over" forgets every
  gate at once. So does a save that has been damaged, though the browser keeps a copy of its text.
- The emblem is hidden from a player, but not from someone who reads the page's code or storage.

## The code

It's all in site/src, with each file's tests and styles beside it.

| Files | What they have |
|-|-|
| grid, plate, shutter, spacing, light, verdict, hint, round | The rules and their claims, with no page in them |
| twins | The proof that an open shutter can't see a shift or a half turn |
| beam, wave, film, likeness | From a light to pixels, and to the gauge |
| gate, seal, grip | The gates and their par, the links, and what a press on a plate means |
| journey, game, lantern, keys | The state, and what's saved |
| sky, towers, frost | The scenery, painted on canvases |
| app and the rest | The views |

The page uses Stet's look, icons, dialog, toasts, tooltips, shortcuts, range_slider and extra/undo.
It leaves extra/zoomable, since the two walls have to stay at one scale and the beam's color is the
game's zoom. It leaves widgets/list_keys, which moves along one line where a plate has two
directions, and widgets/tabs, since each gate has an address and so is a link.
