# The Malleefowl’s Mound

This is a game for the browser, about an Australian bird who hatches his eggs in a heap of sand over
rotting leaves. You see the mound in cross section, and move its sand to keep the egg chamber from 32°
to 36° Celsius, though whatever you do takes hours to reach the eggs. He lives for five years of about
ten minutes each, and your score is all their chicks.

The numbers were chosen for play, and aren't field data. A real egg takes about two months.

## Starting it

The game is written in Stet. With Stet and Node 22.15 or later, run this in the project's folder, and
open the address that it prints.

    stet run --watch

## How to play

- **Test** (T) has him feel the mound with his beak. You then see its heat, and a dashed line on the chart
  gives the chamber's next 24 hours.
- **Scrape off** (S) and **Rake in** (R) move sand off the mound and onto it, and the line bends at once.
  To cool the eggs, keep the sand high by day and low by night. To warm them, do the reverse.
- **For finer work,** click the sand or drag across it, and he kicks it. You can also tab to the picture,
  choose the sand with ← and →, hold Shift to choose where it goes, and press Enter.
- **Add leaves** (L) makes the heap bigger, if it proves too small.
- **Play** (P) starts and pauses the clock, and **Fast** (F) speeds it up.
- **In winter,** choose next year's heap with − and +, or with the slider, which ← and → move. Each kind
  of year wants a different heap.

### A first morning

This goes the same way in any fresh browser. It's 06:00 on day 1, he has 120 effort, and the page says
"Only his beak can tell how warm it is down there. Press Test."

1. Press **Test**. The chamber reads 35.4°, he has 114 effort, and the page says "Left like this, it
   peaks at 37.8°. Rake in sand, to keep the sun off."
2. Press **Rake in**. It now peaks at 37.5°, and he has 104 effort.
3. Press **Rake in** again. He has 96 effort, and the hint is "He can’t rake it any higher. Let some
   hours pass."
4. Press **Play**. The hen lays her first egg at noon, and the clock stops at 16:00 for you to test again.

## The rules

This is the only home of the game's rules. A *tick* is ten minutes of his time, and a *reading* is a
cell's temperature to the nearest tenth of a degree, from −50° to 150°.

### What must always hold

The first three are from the brief, SPEC.md.

1. Digging moves sand without creating or losing a single cell of it.
2. The hen lays only when the chamber tests within her accepted range.
3. Each egg develops from the temperature at its own position.
4. No load of leaves is created or lost.
5. A life's total counts each finished year's chicks exactly once.
6. Winter moves no sand, so spring finds it where he left it.
7. Adding leaves moves no sand, and changes no temperature until time passes.
8. A press that's refused changes nothing.
9. A pinch, or a press on a dialog, never digs or tests.
10. The dashed line, and a forecast's time and number, are exactly what then happens if he does no more.
11. Every chart draws true temperatures.

### Time and effort

- A year begins at 06:00 on day 1, with the clock stopped, full effort, no eggs and no test. Every
  cell's temperature is then the same as in year 1.
- The clock stops by itself at 06:00 and 16:00, and he can work while it's stopped. Fast stays on from
  one year or life to the next, until the page is reloaded.
- He has 120 effort, which comes back in full at dawn and at no other time. Moving a cell costs 1, a test
  costs 6, and a load of leaves costs 30.
- He can't work once the year is over, while he sleeps from 20:00 to 06:00, or without the effort. He
  gives the first of those reasons that applies, in a notice that goes after four seconds.
- The year ends as soon as dusk on day 18 has come, and no living egg or chick is left in the mound.
  Every egg has hatched or died before dusk on day 24, so that's by 01:30 on day 25.

### Sand

- There are 140 cells of loose sand, and only digging moves them. The sand that's packed round the eggs
  can't be dug. A cell lands as warm as it left, and moving it changes nothing else in the mound.
- Scrape off and Rake in move up to ten cells, and a kick moves up to five. He pays only for those that
  move. Rake in stops when the mound's flat top is eight cells deep, though kicks can heap it higher.
- Kicked sand goes where it was aimed, unless a wall caves in or the cell rolls. A kick at another
  column moves sand if there's some to kick and room for it, though one up a slope of one in one or more
  may not.
- A kick stops before any cell that would come to rest on the wrong side of the column that it leaves.
  One that's aimed at its own column has no wrong side.

### Aiming and pressing

- With a mouse, a press is a drag while the pointer is over another column, and at least half a column
  sideways from where it was pressed. Off the side of the picture counts as the column at that edge. A
  finger or a pen has to go nearly two columns. A press that never gets that far is a click, and one
  that does and then comes back does nothing.
- An aim's tag gives the number of cells that the kick would move now. If that's none, for any reason,
  it says "Can’t kick". Aiming changes no sand, heat or effort.
- A click on the chamber tests it. Its tag, "Test with his beak", shows only when he can afford that.
- A pinch on the picture zooms the page. Once a second finger is down, anywhere on the page, the aim is
  dropped, and no finger aims again until all have lifted.
- The second press of a double press in a dialog does nothing to what was behind it. That's one that
  comes within half a second and 48 pixels of the first, or a second Enter or Space within that time.

### Eggs and chicks

- The hen tests the heart of the chamber at noon on days 1 to 18. She lays one egg if it reads from 32.0°
  to 36.0°, and one of its seven hollows is free. The egg begins there with no growth or harm.
- An egg hatches after four days in that range. Outside it, it grows ever more slowly, and at 26° or 42°
  it stops.
- An egg is harmed by as much as it's above 38° or below 30°, and never heals. A day at one degree
  beyond those kills it, even in the tick when it would have hatched. A harmed egg's health bar is green
  from 67%, amber from 34% to 66%, and red below that.
- A chick climbs one cell each half hour, and the sand closes behind it. It's never lost, and it counts
  once it has walked free at the surface.

### Tests, hints and charts

- A test shows the heat and the dashed line for six hours. He can't test twice in one tick.
- Hints show for the first two days of each season. After that you ask for one, and they then show for
  the rest of that day. They never suggest adding leaves.
- Until 15:00 the hint goes by the peak of the next 24 hours, and from then by the low of their last 12.
  The owner has decided that it does so even if that costs the noon's egg. The low is given with its
  time, which is the first in those hours if it comes more than once.
- Once he digs or adds leaves while there's a dashed line, a faint one marked "before his work" gives the
  forecast from before any of that tick's digging or leaves. It goes when time passes. It isn't saved,
  so after a reload, or play in another tab, it counts only the work since.
- A chart spans 27° to 41°. If anything that it draws lies beyond, it stretches to half a degree past
  that. When its labels would overlap they take two columns, and if that isn't enough it grows taller.
- Each tick adds the chamber's reading to the year's record. Once the year is over, the chart shows that
  record up to the last moment, tested or not, and no forecast.

### Leaves

- A life begins with 4 loads in the pit, and none in the scrub. Five loads fall in the scrub in the first
  winter, and three in each later one.
- In winter he takes from 1 to 6 loads for the pit, but no more than lie in the scrub. The choice starts
  at 3, and can change until "Begin spring". The rest wait in the scrub. Last year's heap is gone.
- The leaves' heat is in proportion to the loads, so "Heat from the leaves" can pass 100%, where its bar
  is full. They dry and rot at the same pace in any heap, and the pit keeps its size.
- On any day, Add leaves moves one load from the scrub to the pit. It's as damp and as rotted as the
  rest, and the leaves' heat and the dashed line change at once. The owner has decided that he may add
  leaves that are too dry to give heat, and the help says that they give none until rain wets them.
- If he's able to work, he still refuses when the pit has 6 loads, or else when the scrub has none. The
  owner has decided that this goes for year 1 too.
- The season's panel gives the loads in the pit and in the scrub.

### Years, winters and scores

- Year 1 is Usual. The four other kinds follow once each, in an order that's drawn when the life begins.
- Every year has its own shuffle of the usual days, within each season. In a **Warm** year the air is
  always 4° warmer, and in a **Cold** one 3° colder. In a **Wet** year every cloudy day is rainy. In a
  **Dry** one every rainy day is clear, the leaves begin 50% damp in place of 90%, and spring's lesson
  says that no rain will come.
- Once a year is over, the season's panel gives only that day's weather, and Test doesn't glow.
- The year's summary opens at its top. If it's the fifth, or too tall for the screen, the focus starts
  on its heading, and Tab goes on to its buttons. Escape closes it, and a reload opens it again.
- A winter follows each of years 1 to 4. It has no clock, digging, testing or Add leaves, and their keys
  do nothing.
- The five years' table gives each finished year's chicks, and the heap that it ended with.
- Any finished year can be the best year, and only a finished life the best life. Neither best ever falls.
- "New life" asks first, unless the life is finished.

### Saving

- The whole life is saved in the browser from the moment that it begins, so reloading never redraws the
  order or the weather. It's saved after all that he does, and at each even hour as the clock runs.
- Tabs share the life, winter's choice included, and playing in one pauses the others.
- A save from before there were lives goes on as year 1.
- If a save fails the checks below, the page says so, a new life begins, and both bests are kept.
- The saved year has to have all its sand, and every cell from −50° to 150°. It needs a visit for each of
  the hen's noons so far, whose verdict fits that noon's reading, and just one egg for each time that she
  laid. Each egg has to lie in a hollow, with growth and harm that fit its stage and its age.
- The saved life's kinds, heaps and winter's choice have to be ones that the rules above allow. Each
  earlier year has from 0 to 18 chicks, and a winter has to follow a finished year that isn't the last.

### The screen

- The owner has decided that the buttons fit screens from 336 pixels wide.
- The picture comes back by itself if the browser resets its graphics.

## Limits

- While the page is zoomed in, one finger that's dragged sideways on the sand kicks, and doesn't pan.
- A click that's meant for Pause can land on a summary that opens under it.
- Loading doesn't replay the years, so a careful forgery gets through. The sand's slopes, the order of
  the days, the leaves' dampness and the bests are taken on trust.
- Stet's pages are experimental. The game has only been tried in Chromium, and on no real phone.

## What's proved

These hold for every mound, every move and any weather. The proofs are about the rules, and not about the
page. A few small helpers, such as the one that says whether it's winter, are taken as written.

- **Rules 1 to 7** of those that must always hold are proved. So is rule 8, for digging, tests and leaves.
- **Of time and effort,** it's proved how a year begins, just when it ends, and that it and its eggs meet
  their deadlines. So are the costs, when effort comes back, and exactly when he can dig or test. Digging,
  a test or a tick never crashes, and each does just the same through his life as in the year alone.
- **Of sand,** it's proved that time moves none, that a moved cell keeps its warmth and changes nothing
  else, and that he pays just for those that move. So are the rules for where a kick goes and how many
  cells it moves, and that the number for its tag is what it then moves and costs.
- **Of eggs,** it's proved just when the hen lays, and that no two growing eggs share a hollow. So are the
  rules for growth, harm, death, hatching, climbing and counting.
- **Of leaves,** it's proved what falls, what he can choose in winter, and that just that goes in the pit.
  So is exactly when he can add a load, and that it changes only the pit, the scrub and his effort.
- **Of years,** it's proved that the first is Usual with its 4 loads, that each kind comes once with the
  weather that was drawn for it, that a Wet one has no cloudy day, and that a Dry one has no rainy day.
  So is just when winter can begin, that time and work change nothing then, that a year is remembered
  with its last heap, and just when each best rises.
- **Of charts,** it's proved that the record is never rewritten, and that a finished year hides none of it
  and has no forecast. So is the span for the curves that a chart is given, and which tick is the low.
- **Of heat,** it's only proved that when two cells exchange it, the warmer never gains, and one gains
  what the other loses. That's apart from rounding, and for amounts up to 1,000°.
- **Of saves,** it's proved that play keeps all that loading checks, apart from the cells' temperatures.

## What's only tested

- **Rules 9 to 11** are only tested. The forecast is tried in every kind of year and with any heap, and
  the charts in the hottest and the coldest years.
- **The whole page** is only tested, including that a press or the clock carries out the right rule just
  once, and that the result is shown and saved. Tests read back its figures, words, charts and a few of
  the canvas's pixels. They use the mouse, fingers and keys, but no pen. The scripts in test/ check the
  built site's zoom, and its picture after Chromium's graphics process crashes.
- **The flow of heat** is compared with a plain model, on random and extreme shapes. In a Usual year every
  cell stays from 0° to 80°, dug or not. In every kind, with 1 load or 6 and no digging, they stay from
  −3° to 84°. Heat is tested to be hours late, and to come from where each season's should.
- **Digging** is tested for which cells the buttons move and how many, which kicks up a steep slope are
  refused, and that it leaves no wall too high to stand. After random digging, Scrape off still bares the
  chamber, and Rake in still covers it.
- **So is the rest:** the weather, what else the kinds and the loads do, which reason he gives for a
  refusal, how long a test lasts, and that each hint brings its peak or low nearer the range.

Most of the picture was only looked at. The sounds run without error, but nobody has heard them.

### The balance

These are the chicks from following the hints at 06:00 and 16:00, on seeds 0 to 10, with year 1's sand
and no leaves added. Each is the median, and then the least and the most.

| Kind | 1 load | 2 | 3 | 4 | 5 | 6 | Winter advises |
|-|-|-|-|-|-|-|-|
| Warm | 16 (14–17) | 18 (16–18) | 17 (16–18) | 13 (11–16) | 9 (8–14) | 7 (5–11) | small, about 2 |
| Cold | 6 (4–6) | 8 (5–10) | 11 (8–13) | 12 (11–15) | 13 (12–14) | 12 (8–13) | big, about 5 |
| Wet | 9 (7–12) | 12 (10–14) | 15 (14–17) | 15 (13–17) | 11 (8–15) | 7 (5–11) | middling, 3 or 4 |
| Dry | 12 (9–14) | 13 (9–14) | 13 (13–15) | 14 (12–15) | 14 (14–16) | 14 (14–16) | big, for a small gain |

In year 1, on seeds 0 to 199, the hints raise 16 (13–17), and doing nothing raises 3 (0–10). None of these
are limits, and other seeds can fall outside them.

## The code

    stet test            # needs Chromium, and takes several minutes
    stet test --scripts  # also drives the built site, which needs Python 3
    stet prove
    stet release         # writes the site to site/dist

The program is in site/src, and app.stet is its page.

- **rules/** has the game and its claims, with no vars or views. Start at year.stet, and then life.stet.
- **game.stet** holds the life that's being played, and says what outlasts a year or a reload.
- **game/** has a module for each job round that: the save, the clock, the player's orders, the notice,
  the picture's animation (acting.stet) and the faint line (before_work.stet).
- **picture/** draws the canvas, from scene.stet and winter.stet. Its aiming.stet says who is aiming, and
  aim.stet at what.
- **views/** has the markup and its styles, and double_press.stet guards what's behind a dialog.
- advice.stet puts the forecast into words, and words.stet has the stock sentences. commands.stet has the
  keyboard's shortcuts, and sound.stet makes the sounds.
- A module's tests lie beside it. **helpers/** has what they share, with a file each for years, lives,
  tabs, saves, the canvas and the charts.

The folder saved/ records the save's type, so run `stet accept` and commit it if you change that.

The page uses Stet's look, icons, dialogs, tooltips and shortcuts. It leaves out toasts, because news of
an egg belongs on the picture, by the chamber, and each item should replace the last. It leaves out
extra/zoomable, because a drag on the picture digs, and a pinch zooms the whole page, as it does
elsewhere. It leaves out extra/data_table, because that needs an opt-out from the page's safety checks,
`markup.attribute_text`. The five years are a plain table, and package.stet forbids opt-outs.
