# Reviews

## 2027-01-09, a second look after "Aim a hint from the chart"

**Four small bugs, all in the page's controls and drawing.** None loses saved work or breaks a proved
rule. I played the release build in Chromium, with touch, text size and high contrast emulated.

### Bugs, worst first

1. **A finger can't slide the left or top blade the last step.** On a touch screen, 390 or 1024
   wide, drag the left blade's thumb all the way to the right. It should leave G1–G7, as the same
   drag does with a mouse. It stops at F1–G7, and dragging again doesn't help. The top blade stops
   at A6–G7, and with the window C3–D4 neither will close at all. The right and bottom blades do
   close to one line, and so does a drag over the ice.
2. **With large text on a narrow screen, a tap punches the wrong cell.** Set the browser's font size
   to 24 on a screen 360 or 390 wide, or to 20 at 320 or 344. At gate 5, expose Jade, punch A1, and
   scroll so that the walls and the plate both show. Press the middle of C4, move one pixel sideways,
   and let go. That should punch C4, since "a tap changes just its own cell". The plate jumps down
   by 23 to 27 pixels during the press, and C3 is punched. It didn't happen at the default size.
3. **In high contrast (`forced-colors: active`), every score shows as three stars.** At gate 1,
   expose all four colors, clear the plate, punch A1 and D1, and try it. Four exposures at par 1
   earn one star, but three equal ones are shown. So are three under every shut tower. The shutter's
   blades and both sliders are also invisible: after a drag from A1 to E5, the ice looks uncovered.
4. **After the browser's graphics restart, the pictures stay blank.** At gate 5, expose Jade, and
   send DevTools' `Browser.crashGpuProcess`, which stands in for a driver reset. The paid picture
   should come back. Fifteen seconds later its wall is still black under "5 holes lit", with no
   notice, and the album's print and the ice are blank. Changing the beam and back redraws the
   walls, and a reload redraws the rest.

### For the owner to decide

- **The gauge answers for free what an aimed hint charges for.** At gate 9, expose Sapphire with no
  shutter, which is "too crowded to read". Punch just A1 and B1, and the gauge says "You have 1 of
  its 78 sets of stripes". With A1 and F1 it says 0. Both cells are still "?" and aim a hint. So one
  exposure settles any spacing, whatever its color or crowding. The gauge uses only the paid picture,
  so this may be meant. But README.md says of a hint, "Until it's paid for, nothing says whether the
  emblem has the spacing that it's aimed at".

### What held

- The ticket's eight cases.
- 96 pictures on the walls and in the album, for 2 to 49 holes in every color and several windows.
  At 200 pixels each, they were within about 2 in 255 of a sum of waves written apart from the code.
- The Tab order, and shortcuts with modifiers, with Caps Lock, and after the focus is lost.
- The sliders by mouse, two fingers at once, a drag let go outside, and a right click during one.
- The guide, wild gate, forge and victory dialogs on five small or short screens, down to 320 by 568
  and 740 by 300. Every button could be reached.
- A page brought back by Back, or thawed, after another tab had played and forged. Also a clean
  restart of the browser, storage that's blocked, and site data cleared during play.

## 2027-01-09, after "Aim a hint from the chart"

**No bug found.** I read the rules, their claims and the views, and played the page in Chromium with
real mouse, key and touch events. I tried:

- 1,050 random steps at the nine gates and six wild ones of 2 to 49 holes. After each, every cell of
  the chart, the aim, the hint and the score agreed with a model written apart from the code. So did
  the verdict on a half-turned answer at each gate.
- Double clicks, double taps and held keys on "Take a hint" and "Try it in the gate", double clicks
  and taps on the dialogs' buttons from 360 to 1920 wide, and shortcuts behind each dialog. None
  cost anything extra.
- Two tabs, Back during a drag, "Start over" refused and accepted, Undo at a gate and in the forge,
  full storage that's later freed, eight damaged saves, and eleven odd links.
- A save of 1,000 opened gates, and 126 exposures at the 49-hole gate. Each loaded in under a
  second, and a punch took under 0.2 s.

### For the owner to decide

1. **An aimed hint that misses can be paid for again and again.** This is README.md's open question.
   At gate 5, choose "1 right" and take three hints. They name three other spacings, the cell stays
   "?", and the line still says "Aimed at 1 right." Nothing says that it missed. A miss can also buy
   only what the chart already shows: at gate 1, expose Jade, choose "1 right" and take a hint. It
   names "3 right", which is already read, and the gate then earns two stars and not three.
2. **One kind of damaged save starts every gate afresh with no notice.** Change `"rounds"` to
   `"roumds"` in the saved text, and reload. The old text is kept at the next play, but the player
   isn't told, as they are when the save is cut short. I could cause it only by hand.

The losses under "Decided" in README.md happen as it says. A browser that was killed a few seconds
after an exposure and a hint lost both, and kept the forge's emblem. Two tabs that were made to play
in the same millisecond, at different gates, lost one play of each pair.
