# Reviews

## 8 January 2027, at 5d7385f

Two small bugs. None was found in the spec's three rules, in the days that entries fall on, or in printing chosen pages.

### Bugs

1. **A cover title with no spaces is cut short.**
   - **Input:** in a new A5 planner, type this Japanese "Cover title", which has 37 of the field's 80 characters: `令和九年度東京都立青山高等学校二年三組山田太郎の学習計画と部活動の記録手帳`.
   - **Right answer:** the whole title. README.md says that "the cover's title shrinks instead, to keep its words whole", and that its widths suit Japanese.
   - **What it did:** the cover has `令和九年度東京都立青山高等学校二年三組山田太郎の学習計画…`, on one line of 2.8 mm type, with the rest of the title's space empty. The last nine characters are missing on the screen and in the printout, and the print dialog gives no warning. The cut begins at 30 characters. The Thai `สมุดวางแผนการเรียนประจำปีการศึกษาของฉัน` is cut too, and so is an 80-character German title that's joined by hyphens.
2. **One visit to a date field can be several steps for Undo.**
   - **Input:** in a new planner for 2027, click the month in "Last day". Type `06`, `15` and `2028`, with a pause of just over a second after each, and without leaving the field. Click Undo.
   - **Right answer:** 31 December 2027. README.md says "What you type in one visit to a field is one change."
   - **What it did:** Undo gave 15 June 2027, a half-typed date that halves the book. It took a second Undo to get back. Typing `11152028` at a key a second took four.

### For the owner to decide

Each of these was seen, and looks deliberate.

- **A daily layout with no entry list leaves entries out, uncounted.** Turn on daily pages, and remove "Today" from the daily layout. The page for 1 January has no "New Year's Day", and the print dialog says nothing. The week and the month still have it. README.md says that no entry "goes missing uncounted". Should the dialog warn?
- **Editing one entry in two tabs makes two entries, with no notice.** Open "Payday" in both, and save it as "Wages" in one and then as "Salary" in the other. The design has both, on the same 12 days.
- **Ctrl+P in the print dialog drops the pages that were typed.** With 89 and 100 in the fields, it closes the dialog, and the browser offers all 136 pages. That is the browser's own Print command, but everywhere else Ctrl+P is the page's.
- **A format outlasts Cancel.** Choose "Folded booklets" and cancel. The browser's own Print command then gives 68 sides in the order for folding, with no instructions.
- **Names in scripts outside the table of widths are cut while there's room.** In a row of Columns that it shares with another entry, `שיעור פסנתר עם דנה` at 09:00 prints just its first word, on a line that's about a third empty. The dialog warns only of entries that are counted, not of those that are cut.

### What was tried

All of it was in the built site, in Chromium. There was no printer, no other browser, and no font for Japanese or Thai, so the first bug was read from the page's text.

- **24 generated designs,** from 1900 to 2999, on all four papers, with random templates, first weekdays, repeats and breaks. Each entry's count matched a separate calendar, and each link went to the page that it names. A random choice of pages, in both formats, matched the whole book in real PDFs: its text, links, order, sheets and warning.
- **Chromium's real print preview,** with the ticket's case 7. It offers 12 pages for 89 to 100, and keeps them when an option changes. After saving or cancelling, the browser's own Print command gives 136.
- **Odd page numbers:** signs, zeros, spaces, `1e1`, `1,000`, full-width digits and a number of 23 digits.
- **The largest book,** of 2,588 pages, with 390 entries. An edit took under half a second, the warning 1.4 s, and laying out the whole book 6 s.
- **18 damaged or odd files,** such as one cut short, doubled, nested or missing a day. Storage that's blocked or full, two tabs, and Ctrl+Z in the entry form and the print dialog.
- **The smallest blocks,** a calendar with one column before the fold, and names with emoji, markup and "+2 more" in them.

## 8 January 2027, a second review, at fd78da9

This looked where the first didn't: the designer, the keyboard, touch, the browser's settings, and printing from unusual states. It found three more small bugs. The code hasn't changed, so the two above still stand.

### Bugs

1. **Ctrl+Z in a date field erases the cover title, and leaves the date.**
   - **Input:** in a new planner for 2027, select all of "Cover title" and type `Anna 2027`. Click the month in "Last day", type `10`, and wait for the book to shorten. Press Ctrl+Z.
   - **Right answer:** the last day is 31 December again, and the title is as it was. README.md says "Ctrl+Z undoes a change", and the date was the last one.
   - **What it did:** the last day stayed at 31 October. The title became `A`, and was saved so. The Undo button brings the title back, but not after a reload. If no title was typed, Ctrl+Z in the date field does nothing.
2. **While the notice of a failed save shows, a printout has an extra page, of the wrong size.**
   - **Input:** block sites from saving data in Chromium's settings, or fill the site's storage. In a new A5 planner, choose the ink "Forest", which brings "Your changes couldn't be saved on this device." Leave that showing, and print from 89 to 100.
   - **Right answer:** 12 sides of A5 in order, or 6 of A4 as booklets, for the dialog's 6 sheets or 3. README.md and the ticket say that the dialog's count of sheets is the paper that you'll use.
   - **What it did:** the PDFs have 13 sides and 7, which is a sheet more in each format. The last side is blank, and is US Letter. The whole book has 137, from the dialog and from the browser's own Print command. With the notice dismissed, 89 to 100 has its 12.
3. **In a dark high-contrast theme, the book on the screen can't be read.**
   - **Input:** open the page with forced colors and a dark scheme, as Windows' contrast themes have. This was seen in Chromium's emulation of them.
   - **Right answer:** pages whose dates can be read, as they can in ordinary dark mode.
   - **What it did:** the paper is black, and the month's name, the weekdays' dates, the references and the page numbers are `#26221f` on it. Five of the six inks are empty rings that look alike. The printout is right.

### For the owner to decide

- **A date isn't saved until 0.8 s after it's typed,** unless you leave its field. Type `10` as the month of "Last day" and reload at once, and it's December again. README.md says "Each change is saved at once".
- **A quick click on a range's button can be lost.** Type 1 September 2028 as "First day", and click "2028" within those 0.8 s. The warning about the dates appears where the button was, and the range stays 2027. After a pause, the click works.
- **Days that are ruled in squares have lines through their entries.** With Boxes on A5, a horizontal line runs through each of a day's first three. They can still be read.

### What was tried

All of it was in the built site, in headless Chromium, mostly by real mouse, key and touch events. There was no printer, phone or other browser. Nothing but the above went wrong.

- **The designer:** 990 random drags, resizes, arrow keys, additions and removals, over all nine templates. No blocks overlapped or left the page, no arrow moved one the wrong way, and no texts collided. Undo and Redo then retraced every step.
- **Printing** with the entry form, a question, a tooltip, the designer or all the pages showing, in dark mode on a phone's screen, and with a minimum font size of 16. In Arabic, Hebrew, Persian and Thai locales, with time zones from UTC−11 to UTC+14, the booklets were the same as in English.
- **Saving:** killing the browser just after an edit, going Back to the page, fast typing with a second tab open, and two tabs that each saved ten entries, 60 ms apart.
- **Input:** Japanese composition, half an emoji, a NUL, Ctrl+Z on a Russian keyboard, odd numbers in the entry form, double clicks on Save and Delete, a name of 20,000 characters, and a file with a byte order mark.
- **Getting about:** swipes, taps and drags by touch, putting entries in order by mouse and keys, and all the pages of a 1,648-page book in three sizes of window.
