# Reviews

## 2027-01-08, at d086fdd

Two small bugs. I found no fault in the spec's three rules, the leaves, the totals or the saves.

### Bugs

1. **A double press in the "New life" dialog also digs or tests in the mound behind it.**
   - Input: a fresh browser, on a touch screen 844 wide and 390 high. Tap New life, and then tap the
     middle of Cancel twice, 100 to 300 ms apart.
   - Right: the dialog closes, and the game is as it was, with 120 effort. He only asked to cancel. A
     double press on "On to winter" or "Begin spring" does nothing more, and a test holds that for the first.
   - Seen: he kicks five cells off the mound, effort is 115, and that's saved, with no undo. "Abandon
     it" does the same to the new life. With a mouse at 1920 by 1080, a double click on Cancel spends 6
     on a test. It depends on what's under the button: at 1280 by 800 nothing happens.
2. **"At its coolest tomorrow" can be too high.**
   - Input: a fresh browser. Press Rake in twice, play to 16:00, and press Test. Then play on, and
     move no sand.
   - Right: no more than 36.3°, since that's what the chamber reads at 00:00 on day 2.
   - Seen: "it’s still 36.5° at its coolest tomorrow" if day 2 is clear, and 36.7° if it's cloudy. The
     same presses in a Warm year with 4 loads and a clear day 2 give 37.8°, though the chamber is 36.9°
     at midnight, within the dashed line's 24 hours. The hint beside it was still the right one.

### For the owner to decide

- **Should the chart reach beyond 27° to 41°?** "The dashed line is exactly what then happens" holds only
  in that range. In a Warm year with 5 loads, rake in twice on day 1, and test at 06:00 on day 3. The line
  is flat along the top for all 24 hours, while the chamber goes from 43.9° to 42.5° by noon. So it can't
  show what digging would do, just when the eggs are dying. Left alone, a Warm year with 4 loads spent
  67 hours off the chart.
- **Should Add leaves work in year 1?** It never does, as README.md's open question says, so the button
  is dead for a new player's first ten minutes.
- **Should the last winter still say "there's nothing to save up for"?** Loads that are left can now be
  added in year 5, and can't be taken out, so it can pay to hold some back.

### What I tried

All of this was on the built page in Chromium, apart from the counts over whole years.

- Two whole lives of random drags, chores, loads and reloads. The sand was always 140 cells, each tag
  matched its kick's cost, and the hen laid just when she should. The scrub, the totals and both bests
  added up, refused loads changed nothing, and the dashed line matched what followed, within the chart.
- Double presses on six buttons that close a dialog or change the screen, at six or more sizes. Keys with
  modifiers, behind a dialog and in winter. Winter, Add leaves and the fifth summary on a phone.
- Two windows, a frozen tab, and going back to a page while another had played on. They always ended up
  agreeing. Of two presses at the same instant, only one counts. A press in the idle window takes the
  running one back to its last save, which is under two of his hours.
- Full storage, which gives a warning and plays on. Forged slopes, days and bests play on, as README.md
  says. A save that's cut short by hand begins a new life and says so, but loses both bests.
