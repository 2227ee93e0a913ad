# Light Through the Ice Gate

A puzzle about diffraction. Each gate of an ice citadel hides an emblem of pinholes. You shine a
beam through it, and work out the holes from the fringes and stars on the wall, in as few exposures
as you can.

1. Choose a color, and drag over the ice to close the shutter on part of the emblem. **Expose**
   gives you one picture.
2. Click your own plate to punch holes, and drag to move them. It gets the same beam and shutter for
   free, and a gauge says how alike the two lights are.
3. Read the **spacing chart**, which says how many pairs of holes lie how far apart, in the emblem
   and on your plate. If you're stuck on a cell, choose it and **take a hint**.
4. When they agree, **try it in the gate**.

There are nine gates, and random wild ones after that. The forge shows any pattern in moonlight, and
seals it in a link for a friend. Your progress and the forge's emblem stay in your browser. "How to
play" explains the stripes and the chart, and lists the keys.

It's written in Stet, whose pages are experimental. It has been tried only in Chromium.

    stet run --watch    # serves it at http://127.0.0.1:8080
    stet test           # needs Node 22.15 or later, and Chromium
    stet test --scripts # also runs test/ on the built page, which needs Python 3.10 or later
    stet prove
    stet release        # writes the site to site/dist

## Decided

The owner has settled these as they're built.

- **Tries stay free,** so a patient player can earn three stars with no exposure at all.
- **The save stays where it is,** as one value in local storage. A browser that's killed can lose a
  minute of plays, and two tabs that play at the same instant can lose one.
- **Wild gates stay unlisted.** Their progress is saved, but only the address or the browser's
  history leads back to one.
- **Undo lasts as it does.** It's forgotten on a reload, on leaving the gate, and when another tab
  plays at any gate.
- **A hint that misses still costs one.** If it's aimed at a spacing that the emblem lacks, it names
  what an unaimed hint would. The miss isn't saved or shown as 0, and the cell still aims the next
  hint.
- **The gauge may tell a careful player whether a paid picture has a spacing,** even a crowded
  picture.
- **A save that's been edited by hand may start afresh with no notice,** if its rounds can no longer
  be found under their name.

## The spacing chart

The chart has a cell for each spacing that fits the present shutter's window, and another for its
reverse. A cell says how many pairs of lit holes have that spacing, in the emblem and on your plate.

- A spacing's reach is the larger of its columns apart and rows apart. An exposure in Sapphire reads
  reach 1 to 3, Jade 2 to 4, Amber 3 to 5, and Ruby 4 to 6. Until the chosen beam and shutter have
  been exposed, the cells within that beam's reach are outlined.
- Exposures with exactly the same shutter add up, whichever beam is chosen now, and those in old
  saves count. Other shutters add nothing.
- An exposure that lights more than six of the emblem's holes is too crowded. It costs and shows
  what any other does, but reads nothing, and the chart then says to close the shutter further.
- At an open gate every cell is read, crowded or not.
- Your own counts always show, and follow a dragged hole. A read cell is matched, missing (you have
  fewer) or stray (you have more). An unread cell is none of these.
- Choosing a cell names it with both counts, draws lines along its bright stripes on each lit wall,
  and joins your lit pairs that have it. A wall with no holes lit gets no lines. Choosing the cell
  again, closing the shutter past it or leaving the gate clears the choice.
- A hinted spacing that's unread shows "at least 1", on the no-shutter chart only. A hint that isn't
  aimed prefers a spacing which that chart hasn't read, then one that your plate lacks, and then the
  widest.
- A chosen cell aims the hint, unless its spacing has been named, the no-shutter chart has read it,
  or "Take a hint" is disabled. The beam, the shutter and your plate make no difference. The line
  beside the button says where it's aimed.
- An aimed hint names that spacing if the emblem has it, and otherwise what an unaimed one would.
  Either way it's then like any other hint, and the cell stays chosen.

These must always hold:

- Every count on the chart is true of the holes that its shutter lights.
- The chart tells nothing about a shut gate's emblem that hasn't been paid for. An unread, unhinted
  cell looks the same whatever is hidden, and nothing says that a window is crowded before it's
  exposed.
- Using the chart costs nothing, and never changes your plate or what the gate accepts.
- A hint costs one and names a spacing that really occurs, aimed or not. Aiming tells nothing about
  the emblem, and the gauge uses only paid pictures.
- With no cell chosen, hints come in the order above.

## Touch, contrast and drawing

These must always hold. They're tested, and not proved.

- A tap changes just the cell that was pressed, on any screen and at any text size. Neither plate
  moves while it's pressed, so text above them keeps the room of its longest wording. A press that
  slides into another cell is a drag.
- A finger reaches every window that a mouse does.
- The page shows your true score, shutter and paid pictures, and never a picture that you haven't
  paid for.
- That's so in high contrast too, in a dark or a light theme. An earned star is solid there and the
  rest are hollow, the blades are hatched, and a hole still shows under them.
- After the browser's graphics restart, every picture comes back by itself, at no cost.

## The rules, and how each is kept

The proofs cover the game's rules, and not the page that shows them. So unless a rule below says
otherwise, what the page draws and says, and what it does with a click or a key, is only tested.

**Holes occupy whole grid cells.** A hole is a cell of a 7 by 7 grid, and there's no way to write
one that's anywhere else. It's proved that no cell is punched twice.

**Both plates use the same wave calculation.** There's only one, which takes a plate and a shutter.
It counts the lit holes and their spacings in whole numbers, so lights are compared exactly. It's
proved that those counts are right, that no spacing is left out, and that the emblem's light comes
from them. Turning the counts into brightness is only tested, against a textbook sum of waves.

**Shifted or half-turned answers are accepted until a shutter test has told them apart.** These are
proved, for every emblem, answer and list of exposures:

- An answer is accepted exactly when it has the emblem's shape, which may be shifted or half-turned,
  and it casts the emblem's light in every exposure that used the shutter.
- An exposure with the shutter open never rules out a shifted or half-turned answer.
- The emblem itself is never refused. An answer whose light differs in any exposure always is,
  whatever is played afterward.
- If a refusal points to an exposure, the two lights really differ there. If it points to none, they
  differ in none. A refusal calls the shape right only when it is.

**Hints name only a spacing that really occurs between two hidden holes.** These are proved, for
every emblem and chosen spacing:

- Every hint is true of its own gate's emblem, aimed or not.
- At a shut gate, hints don't run out until every spacing in the emblem has been named.
- A hint repeats what the no-shutter chart has read only when nothing else is left to name. The rest
  of the order of hints is only tested.
- A chosen cell aims the hint exactly when the gate is shut, a hint is left, and the cell's spacing
  has been neither named nor read on the no-shutter chart.
- An aimed hint names the chosen spacing if the emblem has it. In every other case you get the same
  hint as with no cell chosen.
- While a hint is left, whether a cell aims it depends only on the pictures and hints that you've
  paid for. So aiming tells you nothing for free.

**The chart is true, and tells nothing unpaid for.** These are proved, for every emblem, plate,
shutter and list of exposures:

- A cell's two counts are those of the holes that the shutter lights, and every lit pair has a cell.
- A cell has the emblem's count exactly when the gate is open, or when the shutter lights at most
  six of the emblem's holes and has been exposed in a color that reaches the cell.
- "At least 1" is true, and is given exactly for a hinted, unread spacing with no shutter.
- A window is called crowded exactly when it's been exposed at a shut gate and lights over six holes.
- A shut gate's chart depends only on your plate, and the pictures and hints that you've paid for.
- A cell is missing, stray or matched just as its two counts say, and only if it's read.
- The pairs to join on your plate are just the lit ones with the chosen spacing.
- Choosing a cell saves nothing, so it's free.

**What's been paid for stays paid for.** A play is an exposure, a hint, a change to the plate or a
try. These are proved of every play, at every gate:

- A new exposure or hint costs one, and nothing else costs anything. None is recorded twice.
- No play takes back an exposure or a hint, swaps the emblem, or touches another gate.
- A shut gate gives out the emblem's light only for a beam and shutter that have been exposed, and
  the emblem itself only once it's open. After that no play changes the gate or its stars.
- An open gate earns three stars at par or better, two at up to two over, and otherwise one. The par
  itself is only tested.

**A few smaller rules** are proved too:

- A gate starts shut and unpaid for, with its own starting plate. That this plate isn't already an
  answer is only tested.
- "On to …" leads to the next shut gate, as described under "Where the brief was silent".
- A tap changes just its own cell, and a dragged hole never lands on another. Which cell is under
  the pointer is only tested.
- "Start over" runs only after a yes.
- A random wild gate is shut. That one is always found, and its number of holes, are only tested.
- A link's gate hides an emblem that the forge would give that same link. That it's the very emblem
  that you forged is only tested.

### Where the proofs stop

**The page.** It's only tested that a button makes the right play at the right gate, and that the
page hands the rules your present beam, shutter, plate and chosen cell. So are Undo, the gauge, which
cells of the chart are shown or outlined, and when a choice is cleared. One test plays the page at
random in two tabs, beside a plain model of the rules and the chart, and another does that with the
forge. The scripts in test/ drive Chromium itself, to emulate large text and high contrast and to
crash its graphics. They check that marks stand out, but not which colors they have. So the chart's
colors and marks, and the try button under the pointer, were only looked at.

**Keeping the emblem hidden.** The compiler keeps the page's views from decoding a link. But they
could read the emblem from a gate's saved form, so only tests show that none gives it away.

**Saving.** That your progress comes back after a reload is only tested, and so is that saves and
links from the first version still work. The compiler checks that only a play, "Start over" and the
forge save anything, and that no view can make a play without going through the save. It's proved
that the forge never writes over the gates' progress.

A save is checked each time that it's read. A gate's round counts as damaged if it has a hole off
the grid, a false hint, anything recorded twice, or a gate that stands open for a plate that it
refuses. That the other rounds are kept is only tested. An edit that keeps to those rules, such as
deleting an exposure, isn't noticed, and one that renames the rounds starts every gate afresh with
no notice. A killed browser, or two tabs that play at once, can lose plays, as "Decided" says.

## Where the brief was silent

- A pinhole is round and sits in the middle of its cell, which is what makes the stars repeat.
- A color changes only how widely the pattern spreads, as it would with real light.
- The shutter has four blades, so it leaves a rectangle uncovered.
- A hint costs as much as an exposure. Trying the gate is free, and so is a picture already taken.
- A few different shapes cast exactly the same light. Only the emblem's own shape opens the gate.
- The number of holes is given, and so is the number that each picture lights.
- A gate's score is final once it opens, since you then know its answer. "Start over" forgets every
  gate at once, and keeps the forge's emblem.
- A damaged round starts its own gate afresh, and the player is told. Every gate starts afresh only
  if the save is too garbled to find the rounds in. Either way the browser keeps a copy of its text.
- A saved round counts only at a gate that has its emblem. Any other gate that it's saved under
  starts afresh, and the rest keep their progress.
- An open gate leads on to the next one inward that's still shut, or else to the first that is. A
  wild gate always leads to the first that's shut.
- A random wild gate is never one that you've opened. If the draw finds no shut one of the size that
  was asked for, it tries the next size toward half full.
- A drag over the ice begins as a window of one cell, so only the window that it ends on can clear
  the chart's choice. A spacing and its reverse are one choice.
- "Try it in the gate" is solid gold only while your plate looks right and no refusal is showing.
- On a screen over 1260 wide the walls stand one above the other, and are smaller, so that the chart
  fits beside the plate. On a narrower one the chart goes below.
- The emblem is hidden from a player, but not from someone who reads the page's code or storage.

## The code

It's all in site/src, with each file's tests and styles beside it. test/ has the scripts.

| Files | What they have |
|-|-|
| grid, plate, shutter, spacing, light, verdict, hint, round, chart | The rules and their claims, with no page in them |
| twins | The proof that an open shutter can't see a shift or a half turn |
| beam, wave, film, likeness | From a light to pixels, and to the gauge |
| gate, seal, grip | The gates and their par, the links, and what a press on a plate means |
| progress | What's saved, how it's read back, and which gate comes next, with their claims |
| journey, game, lantern, keys | The state |
| sky, towers, frost | The scenery, painted on canvases |
| easel | What keeps every canvas painted |
| app and the rest | The views |

The page uses Stet's look, icons, dialog, toasts, tooltips, shortcuts, range_slider and extra/undo.
It leaves extra/zoomable, since the two walls have to stay at one scale and the beam's color is the
game's zoom. It leaves widgets/list_keys, which moves along one line where a plate has two
directions, and widgets/tabs, since each gate has an address and so is a link. The chart takes its
keys from extra/data_table/cells. It leaves extra/data_table itself and its grid, which list records
under headings to sort and edit, where the chart is a map around a center.
