# Reviews

## 2027-01-08, at 00e5b28

I drove the built page in Chromium 156, with real mouse, key and touch events.

- **Forty surveys of my own,** with ratings of 1 to 999 W, none to all broken and pallets of 0 to 96, each with drags, undo, ticks and finishing, and half with the suggestion. A separate script followed each sheet, of up to 241 lines. Every sheet gave the map and used no occupied position. The String column, the download, one step of each walk-through, Recovered and Handled all agreed with the script, and Carried was the sum of the lines.
- **Also tried:** double clicks, two tabs, reloads, Restore, saved plans that break a rule, survey files with odd line ends and encodings, an odd site name, a window 390 wide, and printing to PDF, also part way through a walk-through.

### Bugs

**1. Ctrl+Z after rating a panel can change another panel's rating, and doesn't undo the correction.**

- Input: from storm 1, untouched, open **Survey** and choose **Rate**. Click row 1, pos 17 (P017, 297 W), type 330 and press Enter. Click row 1, pos 1 (P001, 330 W). Press Ctrl+Z, and then click **Plan**.
- Right answer: P017 is back at 297 W, and P001 is still 330 W. README.md says that Ctrl+Z undoes, and that each correction is one step of Undo. At the least, P001 mustn't change, since she typed nothing for it.
- What it did: P017 stayed at 330 W, and **P001 was rated 297 W**, which took 1A from 2,616 W to 2,376 W. The note said "P001 is rated 297 W", and the wrong rating was still there after a reload. I only saw it when the second panel had the rating that she had just typed, which is usual where panels match.
- It can re-rate a whole string. Press **New survey** and choose **Rate**. Set "Watts of all in 1A" to 280, and then 1B's to 280, each with Enter. Click row 1, pos 1, press Ctrl+Z and click **Plan**. 1B should be back at 2,640 W, with 1A at 2,240 W. It was the other way round.
- It misleads with a single panel too. From storm 1, rate P001 250, and press Enter and then Ctrl+Z. The field shows 330, but the panel is still 250 W. If she then clicks **Undo**, the note says "Undone." and it's still 250 W.

### For the owner to decide

README.md allows each of these, and I saw each one.

1. **After a survey is loaded, the sheet can scrap sound panels with no warning.** Press **Suggest a plan** on storm 1, and load a file of 192 panels of 330 W in which only row 1, pos 6 is broken. The plan carries on, so 29 lines scrap a sound panel, beginning with "Scrap, P023, 330 W". The note says only "The file lists 192 panels, and corrected 185", and the sheet warns only that 1A gives nothing. The yard's small "0 broken, 29 sound" is the one sign. Should the note and the sheet say so?
2. **A blank survey pushes her plan out of Restore.** Move a panel by hand, press **New survey** and then **New storm**, and reload. **Restore** brings back the blank "My block", in which she entered nothing, and her plan is gone.
3. **So does renaming the site.** On her own survey, move a panel by hand, press **Suggest a plan**, rename the site, press **Start over** and reload. **Restore** brings back the suggestion, and her moves are gone. Without the new name it brings back her moves.
4. **The sheet leaves the ticket's order where that would use an occupied position.** Swap row 1, pos 1 with row 2, pos 1, and 1A's two lines come before 2A's one. SPEC.md needs some such exception, but the rules for it are the builder's, and aren't among the owner's answers.

## 2027-01-08, second review, at aaeb95b

I drove the built page in Chromium 156 again, and looked where the review above didn't. Its bug and its questions are still open.

- **The order, the distances and the charts,** for 120 random saved plans, many of them full of swaps, and again after finishing and after the suggestion. A separate script worked out README.md's order with its waits, each line's shortest walk, and every point of her curve on both charts. All agreed. Each suggestion ran as many strings as it could, and recovered no less than patching.
- **Plans saved by three earlier builds** opened with the same map and figures, and came back by Restore.
- **2,800 random clicks, taps, drags and keys** in four window sizes gave no panic, and the map and the fields always settled on what was saved.
- **Also tried, with no fault:** undoing the pallet while one of its panels is in hand, interrupted drags, double taps on a best match, undo during a walk-through, leaving a field half typed, the same file twice, a file of 25 MB, full storage, Restore after a killed browser, the print layout in dark mode, and the sheet in windows 280 to 1,100 wide.

### Bugs

**1. Ctrl+Z on the Survey tab can take back her pallet or her site's name, instead of the last correction.** It's akin to the bug above, but she has typed no panel's rating, and the field that changes isn't the one that she's in.

- Input: from storm 1, untouched, open **Survey**, set **New panels** to 40 and press Enter. Click row 1, pos 4 and then pos 5, which marks P004 and P005 broken. Choose **Rate**, click row 1, pos 1, press Ctrl+Z and click **Plan**.
- Right answer: P005 is sound again, and the pallet still has 40. README.md says that Ctrl+Z undoes, and that each correction is one step of Undo. At the least, the count mustn't change, since it's three corrections back.
- What it did: P005 stayed broken, and **the pallet went back to 32**. The note said "The pallet has 32 new panels", and it was still 32 after a reload.
- The other two fields do the same. With **Watts of each** set to 450 in the first step, the new panels went back to 410 W. With **Site name** set to "East field", it went back to "Larkfield Solar, block 7".

### For the owner to decide

README.md allows both of these, and I saw both.

1. **Undoing a Restore loses the plan that it brought back.** Press **New survey**, name it "East field" and mark a panel. On **Plan**, press **New storm** and tick 1A. Press **Restore** to look at East field, and then **Undo**, as the message "Undo brings it back" invites. Restore is now disabled, since it holds the plan that's already on screen. Only Redo has East field, so one more edit or a reload loses that survey for good, with no warning. Pressing Restore a second time, instead of Undo, keeps both plans. Should Undo keep both too?
2. **A file of just her broken panels is mixed with the invented damage.** On a first visit, load a file that lists row 1, pos 6 and row 2, pos 2 as broken, and press **Suggest a plan**. The sheet is headed "Own survey", and scraps 31 panels as broken, of which storm 1 invented 29. The note after loading says only "The file lists 2 panels, and corrected 2". The Survey tab does give the total, and says that a file leaves the rest as they are. Should a partial file on an invented storm point her to **New survey**?
