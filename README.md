# The Malleefowl’s Mound

A game for the browser, of five years that take about ten minutes each. The malleefowl hatches his eggs
in a heap of sand over rotting leaves. You see the mound in cross section, and keep its chamber from
32° to 36° through spring, summer and autumn, though whatever you do takes hours to reach the eggs.

It's written in Stet, whose pages are experimental. It has only been tried in Chromium.

    stet run --watch    # serves the page, and prints its address
    stet test           # needs Node 22.15 or later, and Chromium
    stet test --scripts # also drives the built site, which needs Python 3
    stet prove
    stet release        # writes the site to site/dist

## What the owner has decided

- An empty scrub refuses Add leaves, in year 1 too. A life begins with none there.
- He may add leaves that are too dry to give heat. The help says that they give none until rain wets them.
- A hint goes by the peak or the low, and can cost that noon's egg.
- The buttons fit screens from 336 wide.

## How to play

- **Test** (T) with his beak. For six hours you see the mound's heat, and a line of the next 24.
- **Scrape off** (S) or **Rake in** (R) ten cells of sand, and watch that line bend. For finer work,
  click the sand or drag across it, which kicks up to five cells. Or tab to the picture, choose the
  sand with ← and →, hold Shift to choose where it goes, and press Enter.
- **Add leaves** (L) if the heap proves too small. He fetches one of the loads that were left in the
  scrub, so there's one fewer for later winters.
- **Play** (P), fast if you like (F). The clock stops at 06:00 and 16:00, and he can work while it's
  stopped.
- **In winter,** choose the heap with − and +, or with the slider, which ← and → move. Each kind of year
  wants a different heap, and leaves that you don't take can be used later.

To cool the eggs, keep the sand high by day and low by night. To warm them, do the reverse. Hints
show for the first two days of each season, and after that you can ask for them.

### What the hints raise

These are the chicks from following the hints at 06:00 and 16:00, on seeds 0 to 10, with year 1's
sand and no leaves added: the median, and then the least and the most. They aren't limits. The Usual
year always has 4 loads, and raises 16 (13–17) on seeds 0 to 199.

| Kind | 1 load | 2 | 3 | 4 | 5 | 6 | Winter advises |
|-|-|-|-|-|-|-|-|
| Warm | 16 (14–17) | 18 (16–18) | 17 (16–18) | 13 (11–16) | 9 (8–14) | 7 (5–11) | small, about 2 |
| Cold | 6 (4–6) | 8 (5–10) | 11 (8–13) | 12 (11–15) | 13 (12–14) | 12 (8–13) | big, about 5 |
| Wet | 9 (7–12) | 12 (10–14) | 15 (14–17) | 15 (13–17) | 11 (8–15) | 7 (5–11) | middling, 3 or 4 |
| Dry | 12 (9–14) | 13 (9–14) | 13 (13–15) | 14 (12–15) | 14 (14–16) | 14 (14–16) | big, for a small gain |

In one run of 100 seeds, no median moved by more than 1.

## The rules

- He has 120 effort a day, and sleeps from 20:00 to 06:00. A cell costs 1, a test costs 6,
  and a load of leaves costs 30.
- There are 140 cells of loose sand. The sand that's packed round the eggs can't be dug. Rake in
  stops when the mound's flat top is eight cells deep, though kicks can heap it higher.
- With a mouse, a press is a drag while the pointer is over another column, and at least half a
  column sideways from where it was pressed. Off the side of the picture counts as the column at that edge.
  A finger or a pen has to go nearly two columns. A press that never gets that far is a click, and
  one that does and then comes back does nothing.
- A pinch on the picture zooms the page. Once a second finger is down, anywhere on the page, the aim is
  dropped, and no finger digs or tests until all have lifted.
- A kick stops, at no further cost, before any cell that would come to rest on the wrong side of the
  column that it leaves. One that's aimed at its own column has no wrong side.
- An aim's tag gives the number of cells that the kick would move now. If that's none, for any reason,
  it says "Can’t kick". Aiming changes nothing: no sand, no heat and no effort. "Test with his beak"
  is offered only when he can afford it.
- The hen tests the heart of the chamber at noon on days 1 to 18. She lays if it reads from 32.0° to
  36.0° Celsius, and one of its seven hollows is free.
- An egg hatches after four days in that range, and grows more slowly outside it. Above 38° or below
  30° it's harmed for good, and a day at one degree beyond those kills it. A harmed egg's health bar is
  green from 67%, amber from 34% to 66%, and red below that.
- A chick counts once it has climbed to the surface. The sand closes behind it.
- Until 15:00 the hint goes by the peak of the next 24 hours, and from then by the low of their last 12.
  The outlook gives that low with its time, which is the first in those hours if it comes more than once.
- Once he digs or adds leaves while there's a dashed line, a faint one marked "before his work" gives the
  forecast from before any of that ten minutes' digging or leaves. It goes when time passes. It isn't
  saved, so after a reload, or play in another tab, it counts only the work since.
- A chart spans 27° to 41°. If anything that it draws lies beyond, it stretches to half a degree past
  that. When its labels would overlap they take two columns, and if that isn't enough it grows taller.
- The year ends when the hen has finished and no egg or chick is left in the mound. The chart then
  shows the chamber's record up to the last moment, tested or not, and no forecast. The season's panel
  gives only that day's weather, and Test doesn't glow.

### His life

- A life has five years, and its score is all their chicks. Year 1 is Usual, with 4 loads of leaves.
  The other four kinds come once each, in an order that's drawn when the life begins.
- Every year has its own shuffle of the usual days, within each season. In a **Warm** year the air is
  always 4° warmer, and in a **Cold** one 3° colder. In a **Wet** year every cloudy day is rainy. In a
  **Dry** one every rainy day is clear, and the leaves begin 50% damp, not 90%.
- A winter follows each of years 1 to 4. It has no clock, digging or testing. Five loads of leaves
  fall in the scrub in the first, and three in each later one.
- He takes from 1 to 6 loads for the pit, but no more than lie in the scrub. The choice starts at 3,
  and can change until "Begin spring". The rest wait for later winters. Last year's heap is gone.
- The leaves' heat is in proportion to the loads, so "Heat from the leaves" can pass 100%, where its
  bar is full. They dry and rot at the same pace in any heap, and the pit keeps its size.
- On any day, Add leaves moves one load from the scrub to the pit. It's as damp and as rotted as the
  rest. "Heat from the leaves" and the dashed line change at once, and the eggs feel it only as the
  hours pass. The hints never suggest it.
- That's refused if the year is over, he's asleep, he's too tired, the pit has 6 loads, or the scrub has
  none. He gives the first of those reasons that applies. In winter L does nothing.
- The season's panel gives the loads in the pit and in the scrub. The five years' table gives the heap
  that each year ended with. A Dry spring's lesson says that no rain will come.
- Spring begins with the sand where he left it. Every cell's temperature, the time, his effort and the
  empty clutch are as in year 1.
- A year's summary opens at its top. If it's the fifth, or too tall for the screen, the focus starts on
  its heading, and Tab goes on to its buttons.
- The second press of a double press in a dialog does nothing to what was behind it. That's one that
  comes within half a second and 48 pixels of the first, or a second Enter or Space within that time.
- The picture comes back by itself if the browser resets its graphics.
- Any finished year can be the best year, and only a finished life the best life. "New life" asks
  first, unless the life is finished.
- The whole life is saved in the browser from the moment that it begins, so reloading never redraws the
  order or the weather. Tabs share it, winter's choice included, and playing in one pauses the others.
  A save from before there were lives goes on as year 1. If a save fails the checks below, the page
  says so, a new life begins, and both bests are kept.

These must always hold:

- No load is created or lost.
- A life's total counts each finished year's chicks exactly once.
- Winter moves no sand.
- Adding leaves moves no sand, and changes no temperature until time passes.
- A press that's refused changes nothing.
- A pinch, or a press on a dialog, never digs or tests.
- The dashed line is exactly what then happens.
- Every chart draws true temperatures, and a forecast's time and number are what then happens.

The numbers were chosen for play, and aren't field data. A real egg takes about two months.

## Limits

- While the page is zoomed in, one finger that's dragged sideways on the sand kicks, and doesn't pan.
- A click that's meant for Pause can land on a summary that opens under it.

## What's proved

These rules are proved for every mound, every move and any weather. A *step* is ten minutes of his
time, and a *reading* is a cell's temperature to the nearest tenth of a degree, from −50° to 150°.

They all share one gap: the proofs are about the rules and a chart's span, and not about the page. It's
only tested that a press or the clock carries out the right rule, just once, and that the page shows
and saves the result. A few small helpers, such as the one that says whether it's winter, are taken as
written.

The page digs, tests and passes time through his life. **Each of those is proved to do just what the
year's own rule does,** with the same cells or the same refusal, and to change nothing else in the life.

### Sand and effort

- **No sand is created or lost.** There are always 140 cells, and passing time moves none.
- A cell that's moved leaves one column and lands on another, as warm as it was. The other cells' heat,
  the leaves and the eggs don't change.
- A cell costs 1 effort, and a test costs 6. He can do either exactly when the year isn't over, it's
  from 06:00 to 20:00, and he has the effort. There also has to be a cell that would move, and he can't
  test twice in one step. If he's refused, nothing changes.
- Effort comes back in full at dawn, and at no other time.
- A kick at another column moves sand if there's some to kick and room for it, unless it's up a slope
  of one in one or more. The sand goes where it was aimed, unless a wall caves in or the cell rolls.
- **No kick moves a cell against the way that it was aimed,** even then.
- **The number on an aim's tag is the cells that the kick moves, and the effort that it costs.** That's
  five, unless he can't go on.
- Scrape off and Rake in cost just the cells that they move. Which cells, and how many, is only tested.

### Eggs and chicks

- **The hen lays only when the chamber reads from 32.0° to 36.0°,** and only at noon on days 1 to 18.
  She does lay one egg then, if there's room. It begins with no growth or harm, in a hollow that no
  other growing egg has.
- **Each egg grows, and is harmed, by the reading of its own cell.** It grows fastest from 32.0° to
  36.0°, and ever more slowly out to 26° and 42°, where it stops.
- An egg is harmed by as much as it's above 38.0° or below 30.0°, and never heals. It dies just when its
  harm becomes fatal, and otherwise hatches just when it's fully grown.
- **Each chick digs its own way out.** It climbs one cell each half hour, and walks free when there's no
  sand above it. It's never lost, and the score is the number that have walked free.

### The year

- A year begins at 06:00 on day 1, with full effort and no eggs. Each step adds the chamber's reading to
  the chart's record, and changes no earlier one.
- **Every egg has hatched or died before dusk on day 24.**
- The year is over as soon as dusk on day 18 has come and no living egg or chick is left in the mound.
  That's by 01:30 on day 25. Then there's no forecast, and none of the record is hidden.
- Within a year, digging, a test or a step never crashes.
- When two cells exchange heat, the warmer never gains, and one gains what the other loses. That's
  apart from rounding, and for amounts up to 1,000°. **The rest of the heat is only tested,** including
  that it flows at all, and that the dashed line is what then happens.

### Leaves, winters and scores

- **No load of leaves is created or lost.** Each of the 5, 8, 11 or 14 that have fallen is still in the
  scrub, or has gone into the pit.
- Winter's choice starts at 3. It can be any number from 1 to 6 that's no more than lie in the scrub,
  and just that many go into the pit.
- **Adding leaves moves no sand, and changes no temperature.** It moves one load from the scrub to the
  pit, costs 30, and changes nothing else, so the leaves are as damp and as rotted as they were.
- He can add leaves exactly when the year isn't over, it's daytime, he has 30 effort, the pit has fewer
  than 6 loads and the scrub has one. **If he's refused, nothing changes.** Which reason he gives is only
  tested.
- Winter can begin exactly when one of years 1 to 4 is over. **Winter moves no sand.** Time, tests,
  digging and Add leaves change nothing then.
- Spring begins with the sand as he left it, year 1's temperatures, no test, and the weather that was
  drawn for it.
- Year 1 is Usual, with 4 loads, and each kind comes once. A Wet year has no cloudy day, and a Dry one
  no rainy day. The rest of what the kinds and the loads do is only tested.
- **A life's total counts each finished year's chicks exactly once.** A finished year is remembered with
  the heap that it ended with.
- A best score never falls. The best year rises just when a finished year beats it, and the best life
  just when a finished life does.

### The charts and the outlook

- A chart's span takes in every reading of the curves that it's given. It's 27° to 41° unless one lies
  beyond, and then it ends half a degree past the furthest. Drawing them is only tested.
- The step that's found for the low is the first at which the second half of a forecast is at its
  lowest. That the words give that step's time and reading, and that they come true, is only tested.

## What's checked when a game is loaded

A saved game has to have 140 cells of sand, a visit for each of the hen's noons so far, whose verdict
fits that noon's reading, and just one egg for each time that she laid. Each egg has to lie in a
hollow, with growth and harm that fit its stage and its age. Play is proved to keep all of that.
Every cell also has to be from −50° to 150°, which play is only tested to keep.

The life has to have each of the five kinds once, beginning with Usual and 4 loads. Each later heap,
and winter's choice, has to be from 1 to 6 loads, and no more than lay in the scrub that winter. Each
earlier year has from 0 to 18 chicks, and a winter has to follow a finished year that isn't the last.
Play is proved to keep that too.

It doesn't replay the years, so a careful forgery gets through. The sand's slopes, the order of the
days, the leaves' dampness and the bests are taken on trust: a save that forges them is loaded, and
plays on.

## What's only tested

- The heat on shapes that random dragging makes, on the highest heaps, and on a steeper comb: that a
  step agrees with a plain model, that conduction makes and loses none, and that every cell stays
  from 0° to 80° for a year, whether the sand is left alone or dug. That's a Usual year. In
  every kind, with 1 load or 6 and the sand left alone, they stay from −3° to 84°.
- The heat on mounds that the buttons make: that it's hours late, comes from the leaves in spring and
  the sun in summer, and can be raked in during autumn.
- That each kind changes the air, the days and the leaves as it should, that every order is drawn, and
  that the leaves' heat goes by the loads while their pace doesn't.
- The weather, the leaves, where the buttons and drags aim, which kicks up a steep slope are refused,
  and that digging leaves no wall too high to stand.
- Whether a press is a click or a drag, and that aiming leaves the game and its save alone. No test
  uses a pen.
- That after random digging, Scrape off still bares the chamber and Rake in still covers it.
- That a test lasts six hours, and that each hint brings the peak or the low that it's about nearer its
  range.
- That the dashed line is exactly what then happens, in every kind of year and with any heap.
- That both charts draw each reading, band and label at its temperature, with the labels apart, in the
  hottest and the coldest years.
- That a load that's added in a Cold year raises the dashed line, though only hours ahead, and that the
  new line is exactly what then happens.
- The balance, by scripted play. That's the table above. In year 1, on seeds 0 to 199, the hints
  raise from 13 to 17 chicks, with a median of 16. Doing nothing raises from 0 to 10, with a median
  of 3. Those aren't limits: one run of 2,000 seeds gave from 11 to 17, and from 0 to 12.
- The page: its figures, chart and summary, the tag's words, which noon the hen is due, a few of the
  canvas's pixels, the buttons, keys, drags and interrupted touches, saving, old saves, two tabs, winter
  by keys and on a phone, the life's summary and where it opens, his fetching a load, and a whole year
  played by its hints.
- That two or three fingers never aim, dig or test, that a double press on any dialog's button does no
  more than one, and that the faint line is from before all his work, in whatever order he does it.
- On the built site, by the scripts in test/: that a pinch zooms, and that the picture comes back after
  Chromium's graphics process crashes, or any one canvas is reset. No real phone has been tried.

The rest of the picture was only looked at. The sounds run without error, but nobody has heard them.

## The code

In site/src, rules/ has the game, with no vars or views. Start at rules/year.stet, and then
rules/life.stet. game.stet has the state and the clock, picture/ draws the canvas, and views/ has the
markup.

The page uses Stet's look, icons, dialogs, tooltips and shortcuts. It leaves out toasts, because news
of an egg belongs on the picture, by the chamber, and each item should replace the last. It leaves out
extra/zoomable, because a drag on the picture digs, and a pinch zooms the whole page, as it does
elsewhere. It leaves out extra/data_table, because that needs an opt-out from the page's safety checks,
`markup.attribute_text`. The five years are a plain table, and package.stet forbids opt-outs.
