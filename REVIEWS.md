# Reviews

## 2027-01-08, at d086fdd

Two small bugs. I found no fault in the spec's three rules, the leaves, the totals or the saves.

### Bugs

1. **A double press in the "New life" dialog also digs or tests in the mound behind it.**
   - Input: a fresh browser, on a touch screen 844 wide and 390 high. Tap New life, and then tap the
     middle of Cancel twice, 100 to 300 ms apart.
   - Right: the dialog closes, and the game is as it was, with 120 effort. He only asked to cancel. A
     double press on "On to winter" or "Begin spring" does nothing more, and a test holds that for the first.
   - Seen: he kicks five cells off the mound, effort is 115, and that's saved, with no undo. "Abandon
     it" does the same to the new life. With a mouse at 1920 by 1080, a double click on Cancel spends 6
     on a test. It depends on what's under the button: at 1280 by 800 nothing happens.
2. **"At its coolest tomorrow" can be too high.**
   - Input: a fresh browser. Press Rake in twice, play to 16:00, and press Test. Then play on, and
     move no sand.
   - Right: no more than 36.3°, since that's what the chamber reads at 00:00 on day 2.
   - Seen: "it’s still 36.5° at its coolest tomorrow" if day 2 is clear, and 36.7° if it's cloudy. The
     same presses in a Warm year with 4 loads and a clear day 2 give 37.8°, though the chamber is 36.9°
     at midnight, within the dashed line's 24 hours. The hint beside it was still the right one.

### For the owner to decide

- **Should the chart reach beyond 27° to 41°?** "The dashed line is exactly what then happens" holds only
  in that range. In a Warm year with 5 loads, rake in twice on day 1, and test at 06:00 on day 3. The line
  is flat along the top for all 24 hours, while the chamber goes from 43.9° to 42.5° by noon. So it can't
  show what digging would do, just when the eggs are dying. Left alone, a Warm year with 4 loads spent
  67 hours off the chart.
- **Should Add leaves work in year 1?** It never does, as README.md's open question says, so the button
  is dead for a new player's first ten minutes.
- **Should the last winter still say "there's nothing to save up for"?** Loads that are left can now be
  added in year 5, and can't be taken out, so it can pay to hold some back.

### What I tried

All of this was on the built page in Chromium, apart from the counts over whole years.

- Two whole lives of random drags, chores, loads and reloads. The sand was always 140 cells, each tag
  matched its kick's cost, and the hen laid just when she should. The scrub, the totals and both bests
  added up, refused loads changed nothing, and the dashed line matched what followed, within the chart.
- Double presses on six buttons that close a dialog or change the screen, at six or more sizes. Keys with
  modifiers, behind a dialog and in winter. Winter, Add leaves and the fifth summary on a phone.
- Two windows, a frozen tab, and going back to a page while another had played on. They always ended up
  agreeing. Of two presses at the same instant, only one counts. A press in the idle window takes the
  running one back to its last save, which is under two of his hours.
- Full storage, which gives a warning and plays on. Forged slopes, days and bests play on, as README.md
  says. A save that's cut short by hand begins a new life and says so, but loses both bests.

## 2027-01-08, at 10bcfd0

A second look at the same code, where the first review didn't go. Two more small bugs, and neither
loses a game. The two above are still open.

### Bugs

1. **The picture stays broken after the browser resets its graphics.** A browser can do that to any open
   page, as when its GPU process dies. I had to force it.
   - Input: a fresh browser, 1920 by 1080. Press Test. Send Chromium the DevTools command
     `Browser.crashGpuProcess`, and wait for the canvas's `contextrestored`. Then click the foot of the
     sand that's drawn straight over the chamber, 492 pixels from the canvas's left and 330 from its
     top.
   - Right: the picture comes back as it was, and a click digs the sand that's drawn under it. The mound
     in cross section is the game, and the rest of the page carries on as usual.
   - Seen: the sand's tiles, the leaves and the trees are gone, and the earth is solid red. The picture
     is 984 pixels wide on a canvas of 1194, so the click digs about four columns to the left of where
     it seems to. As play goes on, the hen smears across the margin, and the heat's colors stay after
     the test has worn off. Winter's picture breaks too. Nothing says what's wrong. A reload mends it.
2. **The Test button is cut off on a screen 320 wide.**
   - Input: a fresh browser, on a touch screen 320 wide and 568 high.
   - Right: all four jobs fit, as they do at 390. The page is meant for phones, and a player needs Test
     first.
   - Seen: the board ends at 314 and Test at 322, so its edge and part of its cost are cut off. It can
     still be tapped. At 280 wide it's wholly outside the board. It's whole from 336 up. It was cut off
     at 320 before Add leaves too.

### For the owner to decide

- **Should Add leaves warn, or refuse, when it can do nothing?** In a Dry year the leaves are at 0% from
  day 5, and no rain comes. On day 10 a press took 30 effort and a load from the scrub, for good, and
  the dashed line didn't move. That's by the rules, but it's most of a Dry year, and the help says that
  the eggs will feel it. A Cold year's leaves were at 0% by day 10 too.
- **Should a pinch on the picture dig?** On a phone 390 wide, the picture's tags are about 5 pixels
  high, so it's natural to zoom in. Spreading two fingers on the sand doesn't zoom. It kicks five cells
  each time, and that's saved. The same pinch on the chart zooms.
- **Should a stray key be able to throw away the fifth summary?** It opens by itself, with the focus on
  "Begin a new life". After a click on Play, Space and Enter work the clock, and either one, a tenth of
  a second after the summary opened, began a new life unasked. Both bests are kept, but the five years'
  table and total can't be seen again.
- **Should a hint be able to cost an egg?** In one year 1, at 06:00 on day 8, the hen was to find 32.2°.
  The hint said "Rake in sand", and then she was to find 31.9°, which she refuses. On seeds 0 to 49, a
  morning's hints lost that noon's egg in 14 Usual years. That may be a fair price for a lower peak, but
  the hint doesn't mention it.

### What I tried

All of this was on the built page in Chromium, apart from the counts over whole years.

- A whole life by the hints, with the sound on. There was no error, and its memory grew by under 1 MB
  from the end of year 1. In 250 scripted years, 50 of each kind, following a hint never killed an egg
  before the next stop that waiting would have spared.
- 87 real saves, from whole years played on the builds at d60fd18 (before lives) and e5f8c7d (before Add
  leaves). Each one loaded, at the right day and hour.
- A pen, held keys, Caps Lock, the keys after Hint or "Begin spring" loses the focus, and a summary that
  opens over the "New life" dialog. All were right. The letter keys do nothing in a Russian layout.
- Blocked storage, which gives a warning and plays on, and a script that's slow to load.
- Twelve widths from 280 to 1000, the light scheme, and forced colors. With forced colors, the bars for
  effort and the leaves vanish and the chart's record is faint, but the numbers remain.
