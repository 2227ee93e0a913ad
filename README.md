# Light Through the Ice Gate

This is a puzzle for the browser, in which you learn to read the patterns that light makes. Each
gate of an ice citadel hides an emblem of pinholes. You shine a beam through it, and work out the
holes from the stripes and stars on the wall, in as few exposures as you can. There are nine gates,
and random wild ones after that. In the forge you can see any pattern in moonlight, and seal it in a
link for a friend.

To start it, run this command with Node 22.15 or later installed, and open http://127.0.0.1:8080.

    stet run --watch

## Opening the first gate

A new player starts at "The Outer Gate", with the Jade beam chosen and holes at C3 and D5 on "Your
plate". Columns have letters and rows have numbers, so the top left cell is A1.

1. Press **Expose**. The emblem's wall lights up with upright stripes, and says "2 holes lit". Your
   own wall has slanted ones, so the gauge says "0% alike. You have 0 of its 1 set of stripes, and 1
   stray set."
2. The chart, headed "Spacings", counts how many pairs of holes lie how far apart. Click the third
   cell to the right of its center, which is marked ▼. It says "3 right: 1 in the emblem, 0 on your
   plate (missing)". So the two hidden holes are in one row, three cells apart.
3. On your plate, drag the hole at **D5** to **F3**. The gauge now says "100% alike. The two lights
   are exactly the same."
4. Press **Try it in the gate**. The gate opens with three stars, shows "The Twins", and says "It
   took 1 exposure. Par is 1." Its holes are really C4 and F4, so it adds "Yours is shifted or
   half-turned, but no picture told them apart."
5. Press **On to The Leaning Gate**.

At later gates, click your plate to punch holes, choose other colors, and drag over the ice to close
the shutter on part of the emblem. Your plate gets the same beam and shutter for free. If you're
stuck on a cell of the chart, choose it and press **Take a hint**. **How to play** explains the
stripes and the chart, and lists the keys.

## Rules that must always hold

Here and below, *proved* means that the compiler has shown it for every emblem, plate and run of
plays. The proofs cover the game's rules and not the page, so what the page draws and says, and what
it does with a click or a key, is only tested.

**Proved:**
- Holes occupy whole cells of a 7 by 7 grid, and no cell is punched twice.
- Both plates use one wave calculation. It counts the lit holes and their spacings in whole numbers,
  gets those counts right and leaves no spacing out, so lights are compared exactly.
- A gate accepts an answer exactly when it has the emblem's shape, which may be shifted or
  half-turned, and casts the emblem's light in every exposure that used the shutter.
- A hint names a spacing that really occurs in its own gate's emblem, whether or not it's aimed.
- A new exposure or hint costs one, nothing else costs anything, and none is recorded twice.
- No play takes back an exposure or a hint, swaps the emblem, or touches another gate. A play is an
  exposure, a hint, a change to the plate or a try.
- A shut gate gives out the emblem's light only for a beam and shutter that have been exposed, and
  never the emblem itself. Once it's open, no play changes it or its stars.
- Every count on the chart is true of the holes that its shutter lights.
- A shut gate's chart depends only on your plate, and the pictures and hints that you've paid for.
  While a hint is left, so does whether a cell aims it. So neither tells you anything for free.
- Choosing a cell of the chart saves nothing, so it's free, and can't change your plate or what the
  gate accepts.

**Only tested:**
- The page shows your true score, shutter and paid pictures, and never a picture that you haven't
  paid for. The gauge uses only paid pictures.
- That's so in high contrast too, in a dark or a light theme. There an earned star is solid and the
  rest are hollow, the blades are hatched, and a hole still shows under them.
- After the browser's graphics restart, every picture comes back by itself, at no cost.
- A hint that isn't aimed prefers a spacing that the no-shutter chart hasn't read, then one that
  your plate lacks, and then the widest. Only the first of those three is proved.
- A tap changes just the cell that was pressed, on any screen and at any text size, since neither
  plate moves while it's pressed. That it changes only one cell is proved, but not which one.
- A finger reaches every shutter window that a mouse does.

## The other rules

### Light and the walls

**Only tested:**
- A pinhole is round and sits in the middle of its cell, which is what makes the stars repeat. The
  brightness on a wall agrees with a textbook sum of waves.
- A color changes only how widely the pattern spreads, as it would with real light.
- The shutter has four blades, so it leaves a rectangle uncovered.
- You're told how many holes the emblem has, and how many each picture lights.
- When no holes are lit, an exposed emblem's wall keeps its ruler. Yours has none, and says why it's
  dark.
- The owner has decided that the gauge may tell a careful player whether a paid picture has a
  spacing, even if that picture is too crowded for the chart.

### The plate and the gate

**Proved:**
- A gate starts shut and unpaid for, with its own starting plate.
- A dragged hole never lands on another.
- The emblem itself is never refused, and an exposure with the shutter open never rules out a
  shifted or half-turned answer. An answer whose light differs in any exposure is always refused,
  whatever is played afterward. So is another shape that happens to cast the very same light.
- If a refusal points to an exposure, the two lights really differ there. If it points to none, they
  differ in none. It calls the shape right only when it is.
- An open gate earns three stars at par or better, two at up to two over, and otherwise one. The
  owner has decided that tries are free, so a patient player can earn three with no exposure.

**Only tested:**
- Par is about two for every five holes, and no starting plate is already an answer.
- A press that slips into the next cell is a drag.
- "Try it in the gate" is solid gold only while your plate looks right and no refusal is showing.
- The owner has decided that Undo is forgotten on a reload, on leaving the gate, and when another
  tab plays at any gate.

### The chart

A cell says how many pairs of lit holes have one spacing, in the emblem and on your plate. Its ring
is the larger of its columns apart and its rows apart.

**Proved:**
- There's a cell for each spacing that fits the shutter's window, so every lit pair has one.
- At a shut gate, a cell is read exactly when its shutter has been exposed in a color that reaches
  it, and isn't crowded. Sapphire reaches rings 1 to 3, Jade 2 to 4, Amber 3 to 5, and Ruby 4 to 6.
  So exposures with exactly the same shutter add up, and other shutters add nothing.
- A window is called crowded exactly when it's been exposed at a shut gate and lights more than six
  of the emblem's holes. At an open gate every cell is read, however many are lit.
- A read cell is matched, missing (you have fewer) or stray (you have more). An unread one is none
  of these.
- A cell says "at least 1" exactly when it's hinted, unread and on the no-shutter chart, and that's
  always true.
- The pairs to join on your plate are just the lit ones that have the chosen spacing.

**Only tested:**
- Each spacing is drawn again for its reverse, and the two are one choice.
- What's been read shows whichever beam is chosen now, and exposures in old saves count. Your own
  counts always show, and follow a dragged hole.
- Until the chosen beam and shutter have been exposed, the cells that the beam reaches are outlined.
- A crowded exposure shows its picture like any other, and the chart says to close the shutter more.
- Choosing a cell names it with both counts, joins your pairs, and draws lines along its bright
  stripes on each wall that has a hole lit.
- The choice is cleared by choosing it again, leaving the gate, or closing the shutter past it. In a
  drag over the ice, only the window that the drag ends on counts.

### Hints

**Proved:**
- At a shut gate, hints don't run out until every spacing in the emblem has been named.
- A chosen cell aims the hint exactly when the gate is shut, a hint is left, and its spacing has
  been neither named nor read on the no-shutter chart. The beam, the shutter and your plate make no
  difference.
- An aimed hint names that spacing if the emblem has it. Otherwise it misses, and names what an
  unaimed one would. The owner has decided that a miss still costs one, and isn't saved.

**Only tested:**
- The line beside "Take a hint" says where it's aimed.
- The cell stays chosen after a hint. After a miss it isn't shown as 0, and it aims the next hint.

### Other gates and the forge

**Proved:**
- "On to …" leads to the next gate inward that's still shut, or else to the first that is. From a
  wild gate it leads to the first that's shut.
- A random wild gate is never one that you've opened.
- A link's gate hides an emblem that the forge would give that same link.

**Only tested:**
- A link's emblem is the very one that you forged.
- A random wild gate is always found, with the holes that were asked for. If the draw finds no shut
  gate of that size, it tries the next size toward half full.
- The owner has decided that wild gates aren't listed. Their progress is saved, but only the address
  or the browser's history leads back to one.

### Saving

**Proved:**
- Only a play, "Start over" and the forge save anything, and no view can make a play without going
  through the save. The forge never writes over the gates' progress.
- "Start over" runs only after a yes.
- A saved round counts only at a gate that has its emblem. Any other gate that it's saved under
  starts afresh.

**Only tested:**
- Your progress and the forge's emblem stay in your browser, and come back after a reload. Saves and
  links from the first version work.
- "Start over" forgets every gate at once, and keeps the forge's emblem.
- A save is checked each time that it's read. A round is damaged if it has a hole off the grid, a
  false hint, anything recorded twice, or a gate that stands open for a plate that it refuses. That
  gate starts afresh, and the rest keep their progress. They all start afresh only if the save is
  too garbled to find the rounds in. Either way you're told, and the browser keeps a copy of it.
- An edit by hand that keeps to those rules, such as deleting an exposure, isn't noticed. The owner
  has decided that one which renames the rounds may start every gate afresh with no notice.

## Limits

- Stet's pages are experimental, and this one has been tried only in Chromium.
- At a font size of 32 or more, a phone's page scrolls sideways.
- On a screen over 1260 wide, the walls are smaller and stand one above the other, so that the chart
  fits beside the plate. On a narrower one the chart goes below.
- The owner has decided to keep the save as one value in local storage. So a browser that's killed
  can lose a minute of plays, and two tabs that play at the same instant can lose one.
- The emblem is hidden from a player, but not from someone who reads the page's code or storage. The
  compiler keeps the views from decoding a link. They could read the emblem from a gate's saved
  form, so only tests show that none gives it away.

## The code

The game is written in Stet, and is all in site/src, with each file's tests and styles beside it.
`stet prove` proves its claims, and `stet test` tests it in Chromium. Add `--scripts` to run test/
too, which needs Python 3.10 or later. `stet release` writes the site to site/dist.

| Files | What they have |
|-|-|
| grid, plate, shutter, spacing, light, verdict, round, chart | The rules and their claims, with no page in them |
| hint | The rules that lead from a chosen cell to the spacing that a hint names |
| twins | The proof that an open shutter can't see a shift or a half turn |
| beam, wave, film, likeness | The steps from a light to pixels, and to the gauge |
| gate, seal, grip | The gates and their par, the links, and what a press on a plate means |
| progress | What's saved, how it's read back, and which gate comes next |
| journey, game, lantern, keys | The game's state |
| forge_save, forge_edits | The forge's emblem and its saving, and its Undo |
| sky, towers, frost | The scenery, painted on canvases |
| easel, picture | What keeps every canvas painted, and the canvases that show a light |
| steady | What keeps a plate still while it's pressed |
| app and the rest | The views |
| player.tests | The steps that the page tests share |

game.tests plays the page at random in two tabs, beside a plain model of the rules and the chart,
and forge.tests does that with the forge. The scripts in test/ drive Chromium itself, to emulate
large text and high contrast and to crash its graphics. They check that marks stand out, but not
which colors they have. So the chart's colors and marks, and the try button under the pointer, have
only been looked at.

The page uses Stet's look, icons, dialog, toasts, tooltips, shortcuts, range_slider and extra/undo,
and the chart takes its keys from extra/data_table/cells. It leaves extra/data_table itself and its
grid, which list records under headings, where the chart is a map around a center. It leaves
extra/zoomable, since the walls share one scale and the color is the zoom, widgets/list_keys, which
moves along one line where a plate has two, and widgets/tabs, since each gate is a link.
