# Planner Maker

A web page for designing a paper planner. You lay out one month, one week and one day, and it repeats them over your dates as a numbered book, with page references between the months, weeks and days. It has no server, and saves your design in the browser.

It's written in Stet, whose pages are experimental, and has been tried only in Chromium.

    stet run --watch    # serves it at http://127.0.0.1:8080, and needs Node 22.15 or later
    stet test           # the page tests need Chromium
    stet test --scripts # also reads back real PDFs and pixels, presses real keys, and crashes the browser
    stet prove
    stet release        # writes the site to site/dist

## Using it

- **Book** has the dates, the first weekday, the page size and the look. The book lies open beside it. Click a page reference to follow it, or see all the pages at once.
- **Layouts** starts each layout from a template. Add notes, hour rulers, habit grids, small calendars and entry lists, and drag them into place. An arrow key moves a block to the next place that takes it, which may be across the fold or in exchange with a neighbor. Shift and an arrow resizes it, and Delete removes it.
- **Entries** are things like the last Friday of each month, a birthday, a week's camp, or a lesson at 16:30 in term time.
- **Print** gives the pages in order, which in a PDF has working links, or two to a side for folding into booklets. It takes the whole book, or the pages that you choose.

Ctrl+Z undoes a change, and Ctrl+Shift+Z redoes it. What you type in one visit to a field is one change, however slowly you type it.

- **In "First day" or "Last day",** Ctrl+Z takes back what you've typed in that visit, even if it's half-typed or refused, and nothing else. If you've typed nothing, it does what the Undo button does. Ctrl+Shift+Z does what Redo does.
- **In a text field,** the keys are the browser's, and work only on that field's own typing. They do nothing there if another text field has been typed in since, and nothing in a dialog's other controls.

A typed date is saved after a short pause, or on leaving its field. Any other change is saved at once, and what's saved outlasts a crash of the browser. All tabs share one design. A tab that has missed another's change shows it, and asks you to make yours again. An entry that's edited in two tabs at once is kept in both versions.

In a dark or light contrast theme, pages keep their white paper and their inks, and so do the inks' buttons. The theme's own colors mark the other choices.

## Keeping your work

Start over, Open a copy, a template and "Two facing pages" never discard your work without your agreeing.

- **Start over and Open a copy** ask, and offer the present design as a download. They don't ask if it's the same as its replacement, or as the new planner that you'd get today. A bad file is refused without a question.
- **A template** asks if the layout that it replaces isn't one of the templates.
- **Turning off "Two facing pages"** asks if blocks would go, and says how many. It's refused if the second page has dates.

Cancel has the focus, and it and Escape change nothing. Agreeing is one change, which Undo takes back. The keyboard shortcuts do nothing while the page asks. If another tab changes the design meanwhile, the question goes, nothing is replaced, and the page says so.

If a save can't be read, the page starts a new planner and offers that save's exact text as a download. The offer outlasts edits, reloads and further damage. Dismissing it deletes the text.

## Times, dates and breaks

**Times.** An entry may have a start time, to the minute, and then an end, later that day. Weekly and daily lists print "16:30–17:15 Swimming", or "16:30 Swimming" with no end. Rulers and monthly pages print only the start. A day lists its untimed entries first, in your order, and then the timed ones by start, with ties in your order. A time that's typed in a name is just part of the name.

**On the ruler.** This is for weekly days that are ruled in hours, and for the daily layout's hour rulers. Other rulers stay empty, and so do notes that are ruled in hours.

- An entry whose start is within a ruler's hours goes in the row that holds its start, clear of the hour's number, and leaves that day's list, even one on the facing page. Any other stays in the list. A ruler from 7 to 21 takes 07:00, but not 21:00.
- Each row is a small list, and wraps, cuts and counts as lists do.
- If the entry has an end, the ruler is lightly shaded from start to end, to scale, stopping at the ruler's foot. Overlapping shades merge, and can be written over.
- Two daily rulers that have the same hour both show it.

**Dates.**

- A repeating entry may have a first date, a last date or both, and they're included. They trim its days and never move one. The first date of "Every few weeks" is the one that it starts on.
- "Every week" takes one weekday or several.
- "Several days" is every day from a first date to a last. A month's entry list gives each unbroken run of it once, at its first day, as "Mon 25 – Fri 29 · Camp". The run is trimmed to the month and the book, and a single day reads as any other entry does.

**Breaks.** Any entry can be a break, or skip breaks, but not both. One that skips them is left out on every day that a break falls on, even a break that isn't shown on the calendars. It's never moved, and "Every few weeks" keeps its rhythm. A break is printed like any entry.

The form's preview, each entry's count of times, turning to its first week and the circles on small calendars all go by the days that remain. The Entries panel shows each entry's times, dates and part in breaks. The form keeps those fields behind a button, unless the entry uses one.

**Refusals.** The form refuses, and says why: an end with no start, an end that isn't after the start, a last date before the first, and no weekday. A file with such an entry, or with a break that skips breaks, is refused. Designs from before these rules open, and print as they did.

**Before printing.** The print dialog says how many of the chosen pages have entries that are only counted, as in "+2 more", and has a button that turns to the first of those. With none, it says nothing. It never stops you printing, and opens without waiting for the count.

## Printing some of the pages

"From page" and "To page" in the print dialog take the book's own page numbers, and both ends are included. Each time that the dialog opens, they cover the whole book.

- **Every page that you choose is printed once, and looks just as it does in the whole book,** with its number, its references and its tabs.
- **Both formats take your choice.** "Pages in order" is for printing on both sides. "Folded booklets" makes the pages into booklets of their own, which read straight through once they're folded.
- **Left pages stay on the left.** If the first page is an even one, a blank page goes before it, in both formats, so that two-page layouts still face each other. Booklets also end with up to three blank pages, to fill their sheets. The dialog says so.
- **The dialog's count of sheets is the paper that you'll use,** blank pages included, whatever is on the screen. No notice adds to a printout, even one from the browser's own Print command. The dialog's heading counts the pages that you chose, and its folding instructions go by them too.
- **A reference is a link only if its page is in the PDF.** Otherwise it's printed as usual. Booklets have no links.
- **The dialog says why it won't print** while a field is blank, isn't a whole number or isn't a page of the book, or the last page comes before the first. The two may be the same.

Your choice is for that one printing. It isn't saved, it isn't a step for Undo, and the browser's own Print command gives the whole book.

If the design changes while the dialog is open, "To page" follows the end of the book, unless you've typed in it. If it changes just after you press Print, nothing is printed, and the page says so.

## How entries are printed

No entry is cut short while its list has an empty line, none goes missing from a list uncounted, and none prints over another day. But a daily layout with no entry list leaves out the entries that aren't on its rulers, with no warning.

- Each entry gets one line, and spare lines go to those that need them, in the list's order. Later lines are indented. An entry that still doesn't fit ends its last line with "…".
- With more entries than lines, the last line counts the rest, as in "+2 more", or just "+2" in a narrow column.
- A word that's wider than its line starts a line of its own, and is broken after its last hyphen that fits, or else between characters, never inside an accented letter or an emoji. A break between two Latin, Greek or Cyrillic letters gets a hyphen. There's no dictionary.
- The cover's title is never cut. It shrinks to keep its words whole, and a word that would then be smaller than the dates beneath it is broken as an entry's is, with no indent.

**The limit.** Text is fitted by a table of widths, and stays in its place for Latin, Greek and Cyrillic letters, digits and common punctuation. Those are checked in Liberation Sans, which is made to match Arial and Helvetica, in Liberation Serif for a Classic title, and in DejaVu for the letters that they lack. Any other character is given 1.2 times the type's size, and an emoji 1.25 for each of its parts. That suits Chinese, Japanese and Korean, and breaks most other scripts early. A character that's wider still, or a wider font that a device puts in place of these, can run past its place.

## The rules that it keeps

These three are **proved** for every range, first weekday and layout that a design can have, in [promises.stet](site/src/rules/promises.stet), [drawn_promises.stet](site/src/drawing/drawn_promises.stet) and the claims of [draw_page](site/src/drawing/pages.stet).

1. **Every date in the range appears exactly once in the weekly pages,** leap days included. Over all those pages, exactly one day block has the date, and each page writes its blocks' dates once.
2. **A week that straddles two months is printed once, and both months point to its true page.** For each date in the range, its week starts on just one page, and the page where its month's calendar starts has that page's number written on it, as a link.
3. **Two-page layouts always start on a left page,** which is an even one, and end on the page that faces it.

It's only tested that each date and page number stands beside the right weekday or week, and that a week's heading and footer repeat no date.

**Every proof here stops short of the browser.** It's only tested that the controls follow these rules, that a page is drawn without a crash, and that the screen and the printer get what was drawn.

These are proved too:

- **Dates.** A first and a last day are accepted exactly when they're in order and within the limits below.
- **The book** has each month and week that touches its range, each day if daily pages are chosen, and no others. Its weeks come in order, and so do its days. Every page but the cover bears its own number.
- **Booklets.** A book's length is a multiple of four. Its booklets have each page once, with the even ones on the left, and read straight through when they're folded.
- **Choosing pages.** "From page" and "To page" are accepted exactly when both are whole numbers, in order, and pages of the book. Then those are the pages chosen. The reason that's given for a refusal is only tested.
- **Printing them.** Both formats have each chosen page once, and no other. Even pages go on the backs of sheets, or on the left in a booklet. No blank comes between two chosen pages, no sheet is all blank, and the whole book gets no blanks. The count of sheets is the paper that they fill. See [print_promises.stet](site/src/rules/print_promises.stet). That a page looks as it does in the whole book is only tested, and so are its links and the folding instructions.
- **An entry's days.** However it repeats, an entry is on just the days that the calendar, its own dates and the breaks leave it. Its count of times goes by those days. No day has both a break and an entry that skips breaks.
- **A day's entries** are just those that are on it: the untimed first, then the timed by start, with ties in your order. Writing them on the monthly, weekly and daily pages is only tested.
- **Rulers.** An entry that starts within a ruler's hours goes in the one row that holds its start, and leaves the day's list. Any other stays in the list, so it isn't on a daily page whose layout has no entry list. See [entry_promises.stet](site/src/rules/entry_promises.stet). Which rulers a day has, where the rows are drawn, and the shades are only tested.
- **A month's list.** A run of days, such as "Mon 25 – Fri 29", stays inside the month and covers only days that its entry is on. That the list has every run, whole and once, is only tested.
- **Full lists.** A list uses no more lines than it has, and drops no line of a name while it has an empty one. Every entry starts a line, or else the last line counts those that don't. How many lines a list has, how a name is broken into them, what they say, and who gets the spare ones are only tested.
- **Saving an entry** loses, changes and moves no other. An edit leaves no second copy, unless another tab has changed that entry meanwhile.
- **Replacing your work.** Unless the page asks first, you lose no entry, title or dates, and no block of a layout that isn't a template. An untouched new planner is the exception. That it asks no more often than it should is only tested.

Two rules are **checked at run time,** on every edit and every file that's opened:

- An entry's times and dates are in order, and a weekly one has a weekday.
- A layout's blocks fit: they're of kinds that it takes, are large enough, stay on its pages and don't overlap, and only a calendar crosses the fold. A weekly layout has each of its seven days once, and no calendar or entry list. A monthly one has one calendar.

It's proved that no layout gets round that check, and that the check refuses nothing else. Whether it judges rightly what fits is only tested, and so is where a drag, a key or a new block puts things.

The rest is **only tested**:

| What | Where |
|-|-|
| The order of the months, which month a straddling week follows, and where the cover, overview and notes pages go | [book_model.tests](site/src/rules/book_model.tests), against a slow model |
| That each date is by its weekday, its entries, its week's number and the right page references, where the tabs stand, and that text is legible and, by the table of widths, doesn't overlap | [proofreading.tests](site/src/drawing/proofreading.tests), on generated designs |
| That each entry is in its row or its list and never both, that shades are to scale, and that the print dialog counts just the pages with "+2 more" | proofreading.tests again, [timetable.tests](site/src/drawing/timetable.tests), and [test/timetable.mjs](test/timetable.mjs) on the longest book |
| That the form and a file refuse a bad entry, and that a design from before entries had times opens | [entry_panel.tests](site/src/views/entry_panel.tests), [plan.tests](site/src/rules/plan.tests), [planner.tests](site/src/state/planner.tests) |
| That no letter is wider in the browser than in that table, as an entry, a habit, a label or a title | [test/letter_widths.mjs](test/letter_widths.mjs) |
| That entries read back from their lines, with the right breaks, hyphens and indents | [entry_lists.tests](site/src/drawing/entry_lists.tests), on generated lists |
| That the cover has every character of a title, in order and clear of the rest, and that ordinary words stay whole | [front_pages.tests](site/src/drawing/front_pages.tests), on generated titles, and [sheet.tests](site/src/views/sheet.tests) |
| That a block's drawing stays inside it, and its rulings | [blocks.tests](site/src/drawing/blocks.tests) |
| That the browser shows what was drawn, and all that the controls do, with saving and Undo | The tests in site/src/views |
| That a visit to a field is one change, and that Ctrl+Z in a date field takes back that and no other | [planner.tests](site/src/state/planner.tests), [dates_form.tests](site/src/views/dates_form.tests), and [test/undo_keys.mjs](test/undo_keys.mjs) by real keys |
| That no key undoes or redoes another field's typing | [test/undo_fields.mjs](test/undo_fields.mjs) |
| That pages keep their colors in a contrast theme, that text can be read, and that what's chosen shows | [test/contrast_themes.mjs](test/contrast_themes.mjs), in Chromium's emulation of two themes |
| That the four controls ask before they discard work, and that an unreadable save stays on offer | [replacing.tests](site/src/state/replacing.tests), [unread.tests](site/src/state/unread.tests) |
| That notices leave the page controls clear | [app.tests](site/src/app.tests) |
| That a tab which missed a save erases nothing, and that a killed browser keeps the design | [planner.tests](site/src/state/planner.tests), [test/crash.mjs](test/crash.mjs) |
| That a real PDF has the right paper, sides and margins, for each page size in both formats | [test/paper_sizes.mjs](test/paper_sizes.mjs) |
| That chosen pages have the whole book's text in the same places, link only to each other, and take the sheets that the dialog says, in real PDFs | [test/chosen_pages.mjs](test/chosen_pages.mjs) |
| That no notice changes a real PDF | [test/notices_on_paper.mjs](test/notices_on_paper.mjs) |
| That a choice of pages lasts for one printing, and that the warning goes by it | [printing.tests](site/src/views/printing.tests) |
| The three rules and every link, in a real PDF of 2027 | [test/whole_year.mjs](test/whole_year.mjs) |

Nothing has been tried on a real printer.

## Where the spec was silent

- A book covers from one day to three years (1,096 days), within the years 1900 to 2999. Its words are English, and its clock has 24 hours, though the form's time fields follow the browser's.
- A straddling week follows the month that has most of its days, unless you choose the month it starts or ends in. It gets both months' thumb tabs.
- In the first and last weeks, days outside the range are left undated.
- A weekly layout takes no small calendar or entry list, since they'd print its dates again.
- Monthly and weekly pages are always in the book, and daily ones are optional.
- A notes page goes in wherever a two-page layout would otherwise start on the right, and up to three more end the book. The cover is page 1.
- A week has the number of the ISO week that holds most of its days.
- An entry on the 31st, or on 29 February, goes on the last day of a month that's too short.
- Only an entry that's on a ruler shades it, so one from 06:00 to 08:00 stays in the list and leaves a ruler from 7 unshaded. An entry that's only counted in its row is still shaded.
- If a short ruler's hours don't go evenly into its rows, its last row keeps the scale of the others. A row's dotted half-hour line is left out where it would run through an entry.
- "Every week" starts with no weekday ticked. A file is refused if an entry has a date that its form has no field for, such as a last date for "Just once".
- The print dialog's button closes the dialog and opens the book, in place of the designer or all the pages. Habits that are counted aren't entries, so they give no warning.
- A choice of pages may begin or end in the middle of a two-page layout, and then just that half is printed. In order, an odd number of sides leaves the last sheet's back empty, with no blank page for it in the PDF.
- The browser's own Print command uses the format that was last chosen in the dialog.
- Ctrl+Z does nothing in the entry form's date fields, since an entry isn't a change until it's saved.
- The book's first month has the top thumb tab, and so has every twelfth after it.
- Notices cover no control for turning pages. They show in the top bar, or over the totals if a save fails. In a narrow window they're at its foot, and the page controls move up far enough to clear two.

## The code

In site/src, rules/ has the dates, layouts, entries, page numbers and the order for printing. drawing/ turns a page into lines and text, as plain values in millimeters. state/ and views/ are the page itself.

The page uses Stet's look, icons, tabs, dialogs, toasts, tooltips, shortcuts, uploads, sortable, zoomable and undo. It leaves out these parts:

- extra/data_table, because the calendars are drawings for paper, and the entries are a list that's put in order by hand.
- extra/sortable for the blocks, because they move and resize on a grid and have no order.
- extra/panes, because the tools need only one width, and the book scales to fill the rest.
- `dialog.confirm`, because its question has no room for a download button. The page asks in an AlertDialog.
- Menus and comboboxes, because every list of choices is short and plain enough for a select.
- MultiSelect for the weekdays, because seven checkboxes show them all at once, with nothing to search.
