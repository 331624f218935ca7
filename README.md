# Solar Panel Reshuffle Map

This page helps a solar farm's manager plan the repairs after a hailstorm. The block has 192 panels, wired in 24 strings of eight. About thirty are broken, and the 32 replacements on the pallet are stronger than the originals. A string runs at the level of its weakest panel, so a new panel is wasted among old ones.

It's better to strip a few strings, mend the others with their survivors, and refill the stripped ones with new panels. You draw that plan on a map, and the page gives your crew a numbered move sheet. It starts with an invented storm, and you can enter your own damage, ratings and pallet instead.

## Starting it

The page runs in the browser with no server, and saves your plan there. It's written in Stet, whose pages are experimental, and has only been tried in Chromium. With Stet and Node 22.15 or later, run this and open http://127.0.0.1:8080.

    stet run --watch

## From a first visit to a move sheet

A first visit shows storm no. 1, where 12 of 24 strings run and give 29.12 kW.

1. Tick **strip** on string 4B. Three of its panels are broken, and the other five become donors.
2. Click the broken panel at row 1, pos 23. The inspector beside the map offers its best matches. Press **Fit P086**, or drag that panel over from row 4, pos 14. String 1C now gives 2,376 W.
3. Click any panel in 4B, and press **Fill with new**. That string now gives 3,280 W. You've recovered 5.66 kW, with 17 panels handled and 500 m carried.
4. Open **Move sheet**, where you can walk through the moves on the map, print them or download them. It has 17 lines, and these are the first four.

| No. | String | Job | Panel | From | To | m |
|-|-|-|-|-|-|-|
| 1 | 1C | Scrap | P023, broken | Row 1, pos 23 | Scrap | 47 |
| 2 | 1C | Relocate | P086, 301 W | Row 4, pos 14 | Row 1, pos 23 | 25 |
| 3 | 4B | Set aside | P081, 300 W | Row 4, pos 9 | Stock | 26 |
| 4 | 4B | Fit new | N01, 410 W | Stock | Row 4, pos 9 | 26 |

The sheet also names the ten strings that still give nothing. Mend those in the same way, or press **Suggest a plan**. That recovers 33.11 kW, with 82 panels and 2,135 m, where a new panel in every hole recovers only 29.49 kW.

## The rules

A rule that's marked **Proved** holds for every plan. The others are only tested, and [a later section](#what-is-proved-and-what-is-only-tested) says more about both.

### Panels and the map

- **Proved:** Every panel is in exactly one place: on a rack, in stock or in scrap. No two share a position. A broken panel is either where it was found or in scrap. Every new panel is sound, and has the pallet's rating.
- A survivor is *weakened* when it's under 90% of the fourth-highest rating found in its string, broken panels included. Weakened and new panels count as sound.
- The shades follow the survey's ratings. Those up to 7 W above a shade's lowest share that shade. There are six grays, so with more groups than that, the closest ones share.
- Selecting a position outlines its string and opens the inspector. On a phone, that lies over the lower rows until you scroll.

### Moving a panel

- You can drag a panel, or select a hole and choose one of its best matches. A *hole* is a gap or a broken panel. The distance beside a match is the walk from where that panel was found, and leaves out any detour through the stock.
- The arrow keys select, Enter picks up and puts down, and Escape lets go. On a touch screen, rest a finger on a panel to lift it.
- While a panel is in hand, the page forecasts what dropping it would do. Enter puts it where the forecast says, whether the keys or the mouse chose that place.
- **Proved:** A sound panel lands where you put it. The only other panel to move is one that was in its way. That one is scrapped if it's broken. Otherwise the two swap, or it goes to stock if yours came from stock or scrap. No rating, damage or tick changes.
- **Proved:** A drop does what was forecast. Putting the forecast into words is only tested.

### Ticking and filling strings

- **Proved:** Ticking a string changes only that tick, and no string is ticked twice.
- **Proved:** Filling a string with new panels does all of it or nothing, and is refused just when the stock has too few new panels for that one string. The string's broken panels go to scrap and its survivors to stock, and it then gives eight times the pallet's rating. No other string is touched, and no rating, damage or tick changes.
- The ticked strings *need* one new panel for each of their positions that hasn't one. The pallet is *short* when that's more than the new panels in stock, even if it's a pallet of fewer than eight. The guide's Refill step then says by how many.
- **Proved:** **Do steps 2 and 3 for me** never changes a tick. It changes nothing if the pallet is short, and otherwise every ticked string ends with eight new panels. Which positions need a new panel, and which new panels are in stock, are proved too. Adding up the needs is only tested.
- That button also gives each other hole its best match. If there are panels to spare, it treats the most weakened ones as donors, and only fits one again where it's the best match.
- Pressing it lets go of any panel in hand, so that you can read the note. If the pallet is short, the note gives both numbers. Otherwise it says how many new panels went into unticked strings, if any.

### The figures and the suggestion

- **Proved:** A string gives eight times its weakest panel's rating, and nothing if it has a hole. The block gives the sum of its strings.
- **Proved:** After each move, *recovered* is the block's output then, less what the storm left. *Handled* is how many different panels have been lifted. At the end of the sheet, both are those of the map. *Carried* is the sum of the moves' distances.
- A move's distance is the walk with the panel in hand, along the rows and aisles. It leaves out the walk back.
- The charts show output recovered against panels handled and distance carried, for your plan, for the suggestion and for *Patch in place*. That puts a new panel in every hole, row by row, until the pallet runs out.
- **Proved:** **Suggest a plan** keeps your survey. Every string that it ticks has eight new panels, so it never leaves the pallet short.
- The suggestion is a rule of thumb, so you may do better. It runs as many strings as the sound panels allow, and never recovers less than Patch in place. Where stripping would recover no more, it patches instead.
- With too few sound panels, the suggestion leaves the worst-hit strings dead and takes their survivors. It doesn't tick those, since a tick asks for new panels.

### The move sheet

- **Proved:** Followed in order, the sheet produces exactly the map. Each move finds its panel where it says, and none goes to an occupied position. There's a sheet for any map, and it's worked out from the map alone, so undoing moves can't spoil it.
- **Proved:** It lifts just the panels that have to move, and never scraps one that the map doesn't.
- **Proved:** However a panel wandered on the map, it goes straight to its last place. But where panels wait on each other in a ring, as in a swap, the lowest-numbered goes by way of the stock. No panel is lifted more than twice, so a sheet always fits the table's one page of 576 lines.
- **Proved:** Each move has one line, numbered in order, with the right From and To. Its job is "Scrap" just when its panel goes there. That it names the right panel, with its rating and distance, is only tested.
- **Proved:** A line's String is the one that its panel goes into. If the panel goes to stock or scrap, it's the one that the panel leaves, and a line from stock to scrap has none.
- A sheet that scraps sound panels says how many, above its lines, on screen and on paper. It's **proved** that the count is of just the sound panels that it scraps, each counted once.
- Any new panel will do, since the N numbers are only the map's labels. A sheet that fits one says so once, on screen and on paper. Its lines and its download still give the numbers.
- **Proved:** Replaying any first part of the sheet, as the walk-through does, leaves every panel where the crew would have it.
- A printout shows the finished map, whether you use the page's **Print** button or the browser's. It's **proved** that the button always tells the walk-through to stop first.
- In a window up to 500 wide, such as a phone's, the sheet leaves out the Job column and keeps String.

### The order of the sheet

The screen, the paper, the download, the walk-through and the charts all follow one order, for every plan.

- **Proved:** The lines are first sorted one string at a time. Each string goes position by position, and clears each before filling it. Lines with no string come last, in the order of their labels. If a crew can follow the sorted order, the sheet has it. Ordering adds no move and loses none.
- The string with the fewest lines comes first, and ties go in map order.

That order gives way only where it would send a panel to an occupied position. This can happen because a panel that changes strings is lifted by a line of the string that it goes into.

- A string waits for any string that takes a panel from a position that it has to fill. The next string is the quickest that isn't waiting. So in a swap between 1A and 2A, 1A's two lines come before 2A's one.
- Strings that wait on each other are worked as one, and their lines are counted together. Among them, the quickest string's lines go first. No other string is ever split.
- A line waits until its position is clear, and meanwhile the crew goes on with the lines after it.

A string has to wait in the suggestions for 14 of the 999 storms, such as no. 131, and none of them splits a string.

### Your own survey

- The **Survey** tab shows the block as found. There you can mark an original broken or sound, rate a panel or a string (1 to 999 W), set the pallet's count (0 to 96) and rating, and name the site (1 to 40 characters, without the spaces around it). Anything else is refused, with the reason beside the control.
- A click, a tap, Enter or Space marks a panel. With **Rate** chosen above the map, it goes to that panel's rating instead. What you type is taken at Enter, or when you leave the field. Apart from typing that hasn't been taken yet, every field shows what's saved.
- Rating a string rates the eight panels that were found in it, broken or not, wherever your plan has put them.
- **Proved:** Marking a panel keeps its rating, and rating one keeps its damage. That these reach the panels you chose, and no others, is only tested.
- **Proved:** Your plan carries on through a correction. No tick changes, the same positions have a new panel, and as many new panels are on racks and in scrap. The only original to move is a newly broken one that's away from where it was found, which goes to scrap. That the note names it, and any gap, is only tested.
- **Proved:** A pallet count below the number of new panels on racks and in scrap is refused, and changes nothing. Any other count, pallet rating or site name within its limits is taken as given, and leaves the other two alone.
- The pallet grows and shrinks in stock. A smaller one loses the highest labels that are there, and the rest close up in order, so they always run from N01 to the count.
- **Proved:** A correction that changes something makes a storm your own survey. It's only tested that a storm keeps its number if nothing changed.
- Your own survey says "Own survey" in place of a storm's number, even if you correct it back. Its downloads are named after the site.

### Survey files

- **Save survey** downloads the 192 originals as `Row,Pos,Watts,State`, and **Load survey** applies any of those lines as one correction.
- The header has to be the first line that isn't blank, with the columns in that order. One bad line refuses the whole file, and the page gives its number. A line of nothing but commas is a bad line.
- **Proved:** Once a file has been read, every panel that it lists gets just what it says, and the others stay as they were. Reading and writing the file's text are only tested.
- The page can't know whether a file is all of your damage, so even a storm's invented damage stays. On any survey, the note says how many broken panels the file doesn't list. It adds that, to start from an undamaged block, you can press **New survey** and load the file again.
- The note also says how many of the panels that a file turned from broken to sound are still in scrap, if any.

### Replacing a plan, and Restore

- **Start over** clears your moves and ticks, and keeps your survey. **New survey** starts from 192 sound panels of 330 W. **New storm** invents another block. It goes on from the last storm's number, and no. 1 follows no. 999.
- Those three buttons replace your plan, and so do **Suggest a plan** and **Restore** itself. Restore holds just one plan, and brings it back even after a reload. That's the last of your own work to be replaced, in whichever of the browser's tabs.
- A plan is your own work if it has a tick, a move or a correction of yours. An untouched storm, a blank survey and the suggestion for either are not. A new survey that you've corrected back to blank counts as blank.
- There's one exception. Start over and Suggest a plan don't push out moves that you made by hand on the same survey, unless they replace newer ones. Any correction, even of the name, makes it a different survey, so the suggestion for that one can push them out.
- Undoing a Restore leaves the plan that it had brought back in Restore, even after more edits or a reload. Redoing it is like pressing Restore again. So pressing Restore, and undoing or redoing that, never loses either of your two plans.
- Undoing any other replacement leaves Restore alone, and redoing it gives Restore what it held at that undo. Say that you restore a plan, edit it, press New storm and undo all three. Restore then has the plan as it was brought back, and your edits are only in Redo, like any others that you've undone.

### Undo and Redo

- Each edit or correction is one step, and one that changes nothing leaves no step. Undo goes back 500 steps. Undoing and redoing only step through what you did, and never make a correction of their own.
- Ctrl+Z does what **Undo** does, and Ctrl+Shift+Z and Ctrl+Y do what **Redo** does, even in a field. But if that field has typing that hasn't been taken, those keys only put it back to its saved value. Typing that leaves a field just as it's saved doesn't count.
- Undo and Redo in the browser's own menus change nothing that's saved, and at most drop your typing.

### Saving, and the browser's other tabs

- Every change is saved at once, and the browser's tabs share one plan. A reload, or an edit in another tab, keeps the plan but clears its history.
- A tab that has missed another's edit makes its own on the newest plan. If that's for a different storm, or its survey has been corrected, the tab only catches up.
- A saved plan is checked as it's read. If it breaks the first rule under [Panels and the map](#panels-and-the-map), or ticks a string twice, the page says that it couldn't be read, and starts a fresh one.

## What is proved, and what is only tested

The rules marked **Proved** are claims in the code, which Stet's prover checks for every input. They cover where the panels are, what each edit does, the output, and that the crew can follow the sheet to your map.

Working out the sheet, replaying it, putting a panel, filling a string, making a correction and adding up the block's output are also proved never to panic, given panels that the plan has. The other proofs speak only of calls that return. An index or a sum that isn't proved safe is checked as the page runs.

Apart from the one about Print, the proofs stop at `rules/`. Nothing proves that the page passes those functions the right plan, or draws what they return. So dragging, Undo, Restore, saving, other tabs, the charts, the walk-through's controls, the table, the download, printing and the note are only tested. So are the invented damage, reading what you type, the output with nothing broken, and the words for a row, a position, a string and a panel. The proofs take from the code where each panel was found, which ones are new and which string a position is in, so those are only tested too.

Most tests are examples, and sit beside the code that they check. These ones, in site/src, go further.

| Where | What it checks |
|-|-|
| `crew.tests` | A crew follows the sheet's words and compares the result with the screen, through a walk-through and after random clicks. |
| `session.tests` | The page matches a plain model through six random sessions of edits, undo and redo, three of them with corrections, and at both ends of the 500 steps. |
| `state/restore.tests` | Both saved plans are right after each press of three random sessions. |
| `state/keys.tests` | The Survey tab's fields match a model through three sessions of real keys in Chromium. |
| `rules/sheet.tests` | The sheets of 2,000 random maps have the moves that `moves_model.tests` gives. |
| `rules/sheet_order.tests` | The order of 1,000 of those matches plain models of its rules. |
| `rules/advice.tests` | The suggestion keeps its rules on generated surveys, and those for all 999 storms don't change. |
| `rules/shades.tests` | All 999 storms have the right shades and weakened panels. |
| `rules/report.tests` | The note's warnings are right for 200 plans and files. |
| `views/move_sheet.tests` | A sheet of 384 lines, in which every panel moves, is shown, downloaded and laid out for printing. |

The script test/real_browser.py presses Print part way through a walk-through, tries the browser's own Undo in a field, and kills the browser after some edits. With Python and Chromium installed, these two commands run every proof and test.

    stet prove --thorough
    stet test --thorough --scripts

## The code

The code is in three folders of site/src.

- `rules/` has the types and plain functions, with their claims. Start at `plan.stet`, whose edits are in `plan/`. `sheet.stet` works out the moves, `advice.stet` makes suggestions, and `report.stet` and `forecast.stet` word the note.
- `state/` has the vars. `desk.stet` has all that you can do to the plan, and leaves the keeping to `saved.stet`, `history.stet` and `restore.stet`.
- `views/` draws them.

The page tests share their steps in `helpers.tests`, and read the sheet with `sheet_reader.tests`.

The page uses Stet's look, icons, tabs, toasts, shortcuts, the file button of uploads, extra/data_table, extra/undo and the drag gesture of extra/sortable. It leaves these parts out.

- extra/sortable's lists close up round a row that's moved, but a rack has to keep its gaps.
- extra/zoomable pans by dragging and by the arrow keys, which here move panels. On a phone the map scrolls instead.
- extra/panes fills its parent and is cut off on paper, and the drawing has a fixed shape and gets printed.
- No dialog asks "Are you sure?", since every edit can be undone, and a replaced plan can be restored.
- The queue and the list of uploads are for files that are sent, and a survey is only read here.
- A tooltip hides at a press, so it can't show a drag's forecast.
