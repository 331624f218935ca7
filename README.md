# Solar Panel Reshuffle Map

Hail has broken about thirty of a solar block's 192 panels, and the 32 replacements are stronger than the originals. A string of eight performs at the level of its weakest panel, so a new panel is wasted among old ones. This page is for planning which survivors move and where the new panels go. It then gives the crew a numbered move sheet. It starts with an invented storm, and the manager can enter her own damage, ratings and pallet instead.

It runs in the browser with no server, and saves the plan there. It's written in Stet, whose pages are experimental, and has only been tried in Chromium.

    stet run --watch                 # serves it at http://127.0.0.1:8080
    stet prove --thorough
    stet test --thorough --scripts

## The owner's answers

- **The page doesn't finish a plan that the pallet can't fill.** The ticked strings *need* one new panel for each of their positions that hasn't one, and the pallet is *short* when that's more than the new panels in stock. The Refill step then says by how many. **Do steps 2 and 3 for me** changes nothing, leaves no step to undo, and gives both numbers. When it does finish, it says how many new panels it put into unticked strings, if any.
- **Any new panel will do,** since the N numbers are only the map's labels. A sheet that fits one says so once, on screen and on paper. Its lines and its download still give the numbers.
- **A swap goes by way of the stock,** since there are only three kinds of place. The distance beside a best match is the straight walk from where the panel was found, and leaves that detour out.
- **One replaced plan is enough.** Restore brings back the one that was replaced last, in whichever tab.
- **Any correction, even of the name, makes it a different survey for Restore,** so the suggestion for it can push out moves that she made before. One replaced plan is still enough.
- **The order of the sheet gives way** as [below](#the-order-of-the-sheet). Among strings that are worked as one, the quickest string's lines go first.
- **A phone's sheet leaves out the Job column.** That's any window up to 500 wide, and it keeps String.
- **The inspector on a phone stays as it is,** over the lower rows until she scrolls.
- **The decisions about her own survey stand.** The suggestion stays a rule of thumb, and **Do steps 2 and 3 for me** refuses a short pallet even if it has fewer than eight panels.

## Using it

1. Tick **strip** on the strings that will give up their survivors.
2. Drag those onto the broken panels and gaps elsewhere. While a panel is in hand, the page says what dropping it would do. Or select a gap, and choose one of its best matches.
3. Select each stripped string, and press **Fill with new**.
4. Open **Move sheet** to walk through the moves on the map, print them, or download them. A sheet that scraps any sound panel says how many, above its lines, on screen and on paper. Weakened and new panels count as sound.

The charts show output recovered against panels handled and distance carried, beside two other plans: a new panel in every hole, and the page's own suggestion. The suggestion is a rule of thumb, so you may do better. **New storm** invents another block. **Restore** brings back the last plan of yours that was replaced, even after a reload. Undoing a Restore leaves the plan that it had brought back in Restore, even after more edits or a reload, and redoing it is like pressing Restore again. So pressing Restore, and undoing or redoing that, never loses either of your two plans.

The arrow keys select, Enter picks up and puts down, and Escape lets go. On a touch screen, rest a finger on a panel to lift it.

Ctrl+Z does what **Undo** does, and Ctrl+Shift+Z and Ctrl+Y what **Redo** does, even in a field. But if the field that she's in has typing that hasn't been taken yet, those keys only put it back to its saved value. Apart from such typing, every field shows what's saved. Undoing and redoing only step through what she did, and never make a correction of their own.

## The order of the sheet

The crew finishes one string before it starts the next, with the quick ones first. The screen, the paper, the download, the walk-through and the charts all follow this order, for every plan.

- A line belongs to the string that its panel goes into. If its panel goes to stock or scrap, it belongs to the string that the panel leaves. The **String** column names it.
- The string with the fewest lines comes first, and ties go in map order.
- Within a string, the lines go position by position. At each, the line that takes its panel to stock or scrap comes before the line that fills it.
- A line from stock to scrap has no string. Those come last, in the order of their labels.

**That order gives way where it would send a panel to an occupied position,** which the brief forbids. A panel that goes to another position is lifted by a line of the string that it goes into, and that line may come later. Only then:

- **A string waits** for any string that takes a panel from a position that it has to fill. The next string is the quickest that isn't waiting. So in a swap between 1A and 2A, 1A's two lines come before 2A's one.
- **Strings that wait on each other are worked as one,** and their lines are counted together. Among them, the quickest string's lines go first. No other string is ever split.
- **A line waits** until its position is clear, and meanwhile the crew goes on with the lines after it.

A string has to wait in the suggestions for 14 of the 999 storms, such as no. 131. None of them splits a string.

## Her own survey

The **Survey** tab shows the block as found. There she can mark an original broken or sound, rate a panel or a string (1 to 999 W), set the pallet's count (0 to 96) and rating, and name the site (1 to 40 characters). Each correction is saved, and is one step of Undo. Anything else is refused, with the reason beside the control. **New survey** starts from 192 sound panels of 330 W. It, or a corrected storm, says "Own survey".

A click, a tap, Enter or Space marks a panel. With **Rate** chosen above the map, it goes to that panel's rating instead. What's typed in a field is taken at Enter, or on leaving the field.

- **Her plan carries on.** A correction changes no tick, and every position that had a new panel still has one. The only original to move is a newly broken one that the plan had put in another position or in stock. That goes to scrap, and the note names it and any gap.
- **The pallet grows and shrinks in stock,** so its count can't go below the new panels on racks and in scrap. Their labels always run from N01 to the count.
- **Save survey** downloads the 192 originals as `Row,Pos,Watts,State`. **Load survey** applies any of those lines as one step. One bad line refuses the whole file, and the page gives its number. The plan carries on through a file too, so the note says how many of the panels that it turned from broken to sound are still in scrap, if any.
- **The page can't know whether a file is all of her damage,** so a panel that it doesn't list stays as it was, even if a storm invented its damage. On any survey, the note says how many broken panels remain that the file doesn't list. It adds that, to start from an undamaged block, she can press **New survey** and load the file again.
- **A survivor is weakened** when it's under 90% of the fourth-highest rating found in its string, broken panels included. Shades follow her ratings.
- **Suggest a plan** runs as many strings as the sound panels allow. It never leaves the pallet short, and never recovers less than Patch in place, which goes row by row until the pallet runs out.
- **Start over** and **Suggest a plan** keep her survey. For **Restore** it's her own work, even with no moves, unless it's just as **New survey** gives it. That counts like an untouched storm, so neither it nor the page's suggestion for it takes the place of her plan. With a correction, a tick or a move of her own, it's her work.

## The rules

These are proved, for every plan.

The map (`layout.stet`, `plan.stet`):

- **Every panel is in exactly one place:** on a rack, in stock or in scrap. No two share a position.
- A broken panel is either where it was found or in scrap. Every new panel is sound, and has the pallet's rating. No string is ticked twice.
- A sound panel lands where it's put. The only other panel to move is one that was in its way. That's scrapped if it's broken, and otherwise takes the position that the first one left, or goes to stock if it left none.
- Dropping a panel does what was forecast while it was in hand. Putting the forecast into words is only tested.
- Filling a string does all of it or nothing, and is refused just when the stock has too few new panels for that one string. A filled string gives eight times the pallet's rating. Its broken panels go to scrap and its survivors to stock, and no other string is touched.
- Putting a panel and filling a string change no rating, damage or tick. Ticking a string changes only that tick.

Corrections (`plan.stet`, `corrections.stet`):

- **A correction changes no tick, and moves no original but a newly broken one** that's away from where it was found. That one goes to scrap.
- The same positions have a new panel as before, and the number of new panels on racks and in scrap doesn't change.
- A pallet count below that number is refused, and changes nothing. Any other count, pallet rating or site name that's within its limits is taken as given, and leaves the other two alone.
- Marking a panel keeps its rating, and rating one keeps its damage. That these reach the panels she chose, and no others, is only tested.
- Once a file has been read, every panel that it lists gets just what it says, and the others stay as they were. Reading and writing the file's text are only tested, so that's also true of refusing a bad one, and of getting a saved one back.
- A correction that changes something makes a storm her own survey. It's only tested that a storm keeps its number if nothing changed.

Finishing and suggesting (`advice.stet`):

- **Do steps 2 and 3 for me** never changes a tick.
- It changes nothing if the pallet is short. Otherwise every ticked string ends with eight new panels. Which positions need a new panel, and which new panels are in stock, are proved. Adding up the ticked strings' needs is only tested.
- **Suggest a plan** keeps her survey, and every string that it ticks has eight new panels, so the pallet isn't left short. That it runs as many strings as it can, and recovers no less than Patch in place, is only tested, on generated surveys.

The output (`output.stet`, `progress.stet`):

- **A string gives eight times its weakest panel's rating,** and nothing if it has a gap or a broken panel. The block gives the sum of its strings.
- After each move, *recovered* is the block's output then, less what the storm left. *Handled* is how many different panels have been lifted. At the end of the sheet, both are those of the map.
- *Carried* is the sum of the moves' distances. Each distance is only tested.

The sheet (`sheet.stet`, `sheet_order.stet`, `rings.stet`):

- **Followed in order, the sheet produces exactly the map.** Each move finds its panel where it says, and none goes to an occupied position. There's a sheet for any map, and it's worked out from the map alone, so undoing moves can't spoil it.
- It lifts just the panels that have to move, and never scraps one that the map doesn't.
- **The panels that its warning counts are just the sound ones that it scraps,** each counted once (`plan.stet`). That the warning is shown, on screen and on paper, is only tested.
- Each panel goes straight to its last place, unless it's in a ring of panels that wait on each other. Just one panel of a ring, the lowest-numbered, goes by way of the stock.
- **Putting the moves in order adds none and loses none.**
- The page first sorts the lines one string at a time. Each string goes position by position, and clears each before filling it. Lines with no string come last. If a crew can follow that order, the sheet has it.
- The rest of [the order](#the-order-of-the-sheet) is only tested: that quick strings go first, that a string or a line waits only when it must, and that no string is split needlessly.
- No panel is lifted more than twice, so the sheet never has more lines than the table's page size of 576.
- Replaying any first part of the sheet, as the walk-through does, leaves every panel where the crew would have it (`plan.stet`).
- Each move has one line, numbered in order, with the right From, To and String. Its job is "Scrap" just when its panel goes there (`sheet_lines.stet`). That it names the right panel, with its rating and distance, is only tested.

The **Print** button always tells the walk-through to stop first (`rehearsal.stet`). That the finished map is what gets printed, by that button or by the browser's own Print, is only tested.

### Checked as the page runs

A saved plan is checked against the first two rules as it's read. If it breaks one, the page says that it couldn't be read, and starts a fresh one.

Working out the sheet, replaying it, putting a panel, filling a string, making a correction and adding up the block's output are proved never to panic, given panels that the plan has. The other proofs speak only of calls that return, and an index or a sum that isn't proved safe is checked as it runs.

### Only tested

Apart from the one about Print, the proofs stop at `rules/`. Nothing proves that the page passes those functions the right plan, or draws what they return. So dragging, undo, Restore, saving, sharing between tabs, the charts, the walk-through's controls, the table, the download and printing are only tested. So are the invented damage, the rest of the suggestions, which panels are weakened, the shades, reading what she types, the order of the new panels' labels, how finishing mends the unticked strings, the numbers in the note and the Refill step, the output with nothing broken, and the words for a row, a position, a string and a panel. The proofs take from the code where each panel was found, which ones are new and which string a position is in, so those are only tested too.

In `crew.tests`, a crew follows the sheet's words, and compares the result with the map and the yard on the screen. It does that after each line of a walk-through, and after rounds of random clicks. `session.tests` also sets the page beside a plain model, after each step of three seeded sessions of edits, undo and redo, and three more with corrections, and at both ends of the 500 steps of undo. All 999 storms are checked to have the suggestions, moves and shades that they had before surveys could be corrected. `moves_model.tests` is a plain model of which moves a sheet has, and 2,000 random maps are checked to have its moves. `sheet_order.tests` sets the order of 1,000 of them beside plain models of the rules above. A sheet of 384 lines, in which every panel moves, is shown, downloaded and laid out for printing. `restore.tests` reads back both saved plans after each press of three random sessions of replacing, restoring, undoing and redoing. `keys.tests` sets the Survey tab's fields beside a model in Chromium, with real keys, through three sessions of typing, undo and redo. `report.tests` checks the note's warnings for 200 plans and files. `test/real_browser.py` needs Python and Chromium. It presses Print part way through a walk-through, tries the browser's own Undo in a field, and kills the browser after some edits.

## Where the brief was silent

- A panel that's put on a sound one swaps with it. If it came from stock or scrap, the other goes to stock.
- Stripping a string only marks it. Filling it sends any survivors that are left to stock, and is refused if the pallet hasn't enough for the whole string.
- If there are panels to spare, **Do steps 2 and 3 for me** treats the most weakened ones as donors, and only fits one again where it's the best match.
- Pressing **Do steps 2 and 3 for me** lets go of a panel that's in hand, even if the pallet is short, so that the note can be read.
- However a panel wanders on the map, the sheet takes it straight to its last place. Where panels wait on each other in a ring, as in a swap, one of them waits in stock.
- *Recovered* is the output above what the storm left. *Handled* counts each panel once. *Carried* is the walk with a panel in hand, along the rows and aisles, and leaves out the walk back.
- The pallet came after the storm, so a saved plan with a new panel that's broken, or hasn't the pallet's rating, isn't read.
- Undo goes back 500 steps. A reload, or an edit in another tab, keeps the plan but clears its history. **Restore** only keeps her own work, so an untouched storm, a blank survey or the page's suggestion for either doesn't take its place. Her own survey does, with one exception: **Start over** and **Suggest a plan** don't push out moves that she made by hand on that same survey, unless they replace newer ones.
- Undoing **New storm**, **New survey**, **Start over** or **Suggest a plan** leaves Restore alone, and redoing one gives Restore what it held at that undo. Restore still holds just one plan. So if she undoes one of those and goes on back through a Restore, the plan that was brought back takes the later one's place.
- A tab that has missed another's edit makes its own on the newest plan. If that's for a different storm, or its survey has been corrected, it only catches up.
- Typing that leaves a field just as it's saved doesn't count, so Ctrl+Z then undoes. Undo and Redo in the browser's own menus change nothing that's saved, and at most drop her typing.
- Enter puts a panel where the forecast says, whether the keys or the mouse chose that place.
- A correction that changes nothing leaves no step to undo, and a storm keeps its number. One that's corrected and then corrected back is still "Own survey". A new survey that's corrected back to blank counts as blank. **New storm** goes on from the last storm's number.
- Rating a string rates the eight panels that were found in it, broken or not, wherever the plan has put them.
- A smaller pallet loses the highest labels that are in stock, and the rest close up in order. Spaces around a site's name are dropped, and her own survey's downloads are named after the site.
- A file's header has to be its first line that isn't blank, with the columns in that order. A line of nothing but commas is a bad line.
- Ratings up to 7 W above a shade's lowest share that shade. There are six grays, so with more groups than that, the closest ones share.
- With too few sound panels, the suggestion leaves the worst-hit strings dead and takes their survivors. It doesn't tick those, since a tick asks for new panels. Where stripping would recover no more, it patches instead.

## The code

In site/src, `rules/` has the types and plain functions, `state/` has the vars, and `views/` draws them.

It uses Stet's look, icons, tabs, toasts, shortcuts, the file button of uploads, extra/data_table, extra/undo and the drag gesture of extra/sortable. These parts were left:

- extra/sortable's lists close up round a row that's moved, but a rack has to keep its gaps.
- extra/zoomable pans by dragging and by the arrow keys, which here move panels. On a phone the map scrolls instead.
- extra/panes fills its parent and is cut off on paper, and the drawing has a fixed shape and gets printed.
- No dialog asks "Are you sure?", since every edit can be undone, and a replaced plan can be restored.
- The queue and the list of uploads are for files that are sent, and a survey is only read here.
- A tooltip hides at a press, so it can't show a drag's forecast.
