# The Malleefowl’s Mound

A game for the browser, of about ten minutes. The malleefowl hatches his eggs in a heap of sand over
rotting leaves. You see the mound in cross section, and keep its chamber from 32° to 36° through
spring, summer and autumn, though whatever you do takes hours to reach the eggs.

It's written in Stet, whose pages are experimental. It has only been tried in Chromium.

    stet run --watch    # serves the page, and prints its address
    stet test           # needs Node 22.15 or later, and Chromium
    stet prove
    stet release        # writes the site to site/dist

## How to play

- **Test** (T) with his beak. For six hours you see the mound's heat, and a line of the next 24.
- **Scrape off** (S) or **Rake in** (R) ten cells of sand, and watch that line bend. For finer work,
  click the sand or drag across it, which kicks five cells.
- **Play** (P), fast if you like (F). The clock stops at 06:00 and 16:00, and he can work while it's
  stopped.

To cool the eggs, keep the sand high by day and low by night. To warm them, do the reverse. Hints
show for the first two days of each season, and after that you can ask for them.

## The rules

- He has 120 effort a day, and sleeps from 20:00 to 06:00. A cell costs 1, and a test costs 6.
- There are 140 cells of loose sand. The sand that's packed round the eggs can't be dug.
- The hen tests the heart of the chamber at noon on days 1 to 18. She lays if it reads from 32.0° to
  36.0° Celsius, and one of its seven hollows is free.
- An egg hatches after four days in that range, and grows more slowly outside it. Above 38° or below
  30° it's harmed for good, and a day at one degree beyond those kills it.
- A chick counts once it has climbed to the surface. The sand closes behind it.
- The year ends when the hen has finished and no egg or chick is left in the mound. Eggs that haven't
  hatched by dusk on day 24 are too late, though the year waits for any chick that's on its way up.
- Every year has the same days of weather, shuffled within each season.
- The game is saved in the browser. Tabs share it, and playing in one pauses the others.

The numbers were chosen for play, and aren't field data. A real egg takes about two months.

## What's proved

These hold for every mound and every move, for calls that return without a panic.

- **No sand is created or lost.** There are always 140 cells. A kick takes one off a column and puts
  one on another, as warm as it was, and passing time moves none.
- **The hen lays only when the chamber reads from 32.0° to 36.0°.** When she visits and it does, she
  lays one egg if there's room. No two growing eggs share a place.
- **Each egg grows by the reading of its own cell,** at the full rate exactly when that's from 32.0°
  to 36.0°.
- An egg that's given a safe reading isn't lost at that tick, and none hatches before it's fully
  grown. A chick is never lost, and the year doesn't end while one is digging.
- A kick costs 1 effort and a test costs 6. Both need daytime, and one that's refused changes
  nothing. Effort only comes back at dawn.

The claims share some helpers with the code, which are only tested: finding a cell's temperature,
rounding it to a reading, and telling the time of day.

## What's only tested

- The heat: that it's hours late, comes from the leaves in spring and the sun in summer, and can be
  raked in during autumn. Also the weather, how sand rolls and caves in, and how a chick climbs.
- That the outlook is exactly what then happens. In three sample years, following the hints raises
  at least 16 chicks, and doing nothing at most 7.
- The page: its figures, chart and summary, a few of the canvas's pixels, the buttons, keys, drags
  and interrupted touches, saving, two tabs, and a whole year played by its hints.

The rest of the picture was only looked at. The sounds run without error, but nobody has heard them.

## The code

In site/src, rules/ has the game, with no vars or views. Start at rules/year.stet. game.stet has the
state and the clock, picture/ draws the canvas, and views/ has the markup.

The page uses Stet's look, icons, dialogs, tooltips and shortcuts. It leaves out toasts, because news
of an egg belongs on the picture, by the chamber, and each item should replace the last. It leaves out
extra/zoomable, because a drag on the picture digs. The clutch is a row of pictures and not a table,
so there's no extra/data_table.
