# Reviews

## 2027-01-09, after "Aim a hint from the chart"

**No bug found.** I read the rules, their claims and the views, and played the page in Chromium with
real mouse, key and touch events. I tried:

- 1,050 random steps at the nine gates and six wild ones of 2 to 49 holes. After each, every cell of
  the chart, the aim, the hint and the score agreed with a model written apart from the code. So did
  the verdict on a half-turned answer at each gate.
- Double clicks, double taps and held keys on "Take a hint" and "Try it in the gate", double clicks
  and taps on the dialogs' buttons from 360 to 1920 wide, and shortcuts behind each dialog. None
  cost anything extra.
- Two tabs, Back during a drag, "Start over" refused and accepted, Undo at a gate and in the forge,
  full storage that's later freed, eight damaged saves, and eleven odd links.
- A save of 1,000 opened gates, and 126 exposures at the 49-hole gate. Each loaded in under a
  second, and a punch took under 0.2 s.

### For the owner to decide

1. **An aimed hint that misses can be paid for again and again.** This is README.md's open question.
   At gate 5, choose "1 right" and take three hints. They name three other spacings, the cell stays
   "?", and the line still says "Aimed at 1 right." Nothing says that it missed. A miss can also buy
   only what the chart already shows: at gate 1, expose Jade, choose "1 right" and take a hint. It
   names "3 right", which is already read, and the gate then earns two stars and not three.
2. **One kind of damaged save starts every gate afresh with no notice.** Change `"rounds"` to
   `"roumds"` in the saved text, and reload. The old text is kept at the next play, but the player
   isn't told, as they are when the save is cut short. I could cause it only by hand.

The losses under "Decided" in README.md happen as it says. A browser that was killed a few seconds
after an exposure and a hint lost both, and kept the forge's emblem. Two tabs that were made to play
in the same millisecond, at different gates, lost one play of each pair.
