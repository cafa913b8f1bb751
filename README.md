# Planner Maker

Planner Maker is a web page for designing a paper planner. You lay out one month, one week and one day, and it repeats them over your dates as a numbered book that's ready to print, with your recurring entries and with page references between the months, weeks and days. It has no server, and saves your design in the browser.

Every book keeps three main rules:

1. **Every date in the range appears exactly once in the weekly pages,** leap days included.
2. **A week that straddles two months is printed once,** and both months point to its true page.
3. **Two-page layouts always start on a left page,** which is an even one, and end on the page that faces it.

## Make and print a planner

You need Stet, and Node 22.15 or later. Run this in the project's folder, and open http://127.0.0.1:8080 in Chromium.

    stet run --watch

This example makes a planner for one term, and gives the same counts on any date. It begins from a new planner, so press "Start over" if you've used the page before.

1. Under **Book,** set "First day" to 1 September 2027 and "Last day" to 31 December 2027. The page may warn you until both are in. Change "Cover title" to "Autumn term". The totals now say **122 days, 18 weeks, 4 months and 48 pages.**
2. Under **Layouts,** choose "Weekly", and then the template "Columns", which gives each day an hour ruler.
3. Under **Entries,** press "Add an entry". Name it "Piano", choose "Every week", and tick Thursday. Press "Add times, dates or breaks", and set "Start time" to 16:30. The form says **18 times in this book.** Press "Save entry".
4. Press "Sep" below the open book, and click **p. 14** in its calendar. That's the week from 27 September to 3 October, and October's calendar points to the same page.
5. Press **Print…**. The dialog offers **48 pages,** on **24 sheets of A5** in order, or on **12 sheets of A4** as three folded booklets. Choose one, and press "Print or save as PDF". Print at actual size on both sides, as the dialog says.

## What is proved, and what is only tested

**The three main rules are proved** for every range, first weekday and layout that a design can have. Over all the weekly pages, exactly one day block has each date, and each page writes its blocks' dates once. Each date's week starts on just one page, and the page where its month's calendar starts has that page's number written on it, as a link. It's only tested that each date and page number stands beside the right weekday or week, and that a week's heading and footer repeat no date.

**Other proofs** cover which months, weeks and days the book has, the days that an entry falls on, whether it goes on a ruler or in a list, the count in a full list, the order of pages on paper, and asking before work is replaced. Below, each proved rule is marked "Proved", and the two that are checked on every edit and every opened file are marked "Checked".

**Everything else is only tested,** including Undo, saving in the browser, the cover and the breaking of text into lines. Every proof also stops short of the browser. It's only tested that the controls follow the rules, that a page is drawn without a crash, and that the screen and the printer get what was drawn.

## Limits

- A book covers from one day to three years (1,096 days), within the years 1900 to 2999.
- Its words are English, and its clock has 24 hours, though the form's time fields follow the browser's.
- A daily layout with no entry list leaves out the entries that aren't on its rulers, with no warning.
- A title of very wide characters is whole, but can be smaller than the cover's dates.
- Text is fitted by a table of widths, and stays in its place for Latin, Greek and Cyrillic letters, digits and common punctuation. Those are checked in Liberation Sans, which is made to match Arial and Helvetica, in Liberation Serif for a Classic title, and in DejaVu for the letters that they lack.
- Any other character is given 1.2 times the type's size, and an emoji 1.25 for each of its parts. That suits Chinese, Japanese and Korean, and breaks most other scripts early. A character that's wider still, or a wider font that a device puts in place of these, can run past its place.
- Stet's pages are experimental. This one has been tried only in Chromium, and never on a real printer.

## The rules

### The book

The Book panel has the dates, the first weekday, the page size and the look. The book lies open beside it, where you can click a reference to follow it, or see all the pages at once.

- **Proved:** A first and a last day are accepted exactly when they're in order and within the limits above.
- **Proved:** The book has each month and week that touches its range, each day if daily pages are chosen, and no others. Its weeks come in order, and so do its days. Every page but the cover bears its own number, and the book's length is a multiple of four.
- The cover is page 1. A notes page goes in wherever a two-page layout would otherwise start on the right, and up to three more end the book.
- A straddling week follows the month that has most of its days, unless you choose the month it starts or ends in. It gets both months' thumb tabs.
- The book's first month has the top thumb tab, and so has every twelfth after it.
- In the first and last weeks, days outside the range are left undated.
- A week has the number of the ISO week that holds most of its days.

### Layouts

Each layout starts from a template. You can add notes, hour rulers, habit grids, small calendars and entry lists, and drag them into place.

- An arrow key moves a block to the next place that takes it, which may be across the fold or in exchange with a neighbor. Shift and an arrow resizes it, and Delete removes it.
- **Checked:** A layout's blocks are of kinds that it takes, are large enough, stay on its pages and don't overlap, and only a calendar crosses the fold. A monthly layout has one calendar. A weekly one has each of its seven days once, and no calendar of either size or entry list, since those would print its dates again.
- **Proved:** No layout gets round that check, and the check refuses nothing else. Whether it judges rightly what fits is only tested, and so is where a drag, a key or a new block puts things.

### Entries

An entry is something like the last Friday of each month, a birthday, a week's camp, or a lesson at 16:30 in term time. The Entries panel shows each one's times, dates and part in breaks. The form keeps those fields behind a button, unless the entry uses one.

- "Every week" takes one weekday or several, and starts with none ticked. "Several days" is every day from a first date to a last.
- An entry on the 31st, or on 29 February, goes on the last day of a month that's too short.
- A repeating entry may have a first date, a last date or both, and they're included. They trim its days and never move one. The first date of "Every few weeks" is the one that it starts on.
- An entry may have a start time, to the minute, and then an end, later that day. A time that's typed in a name is just part of the name.
- Any entry can be a break, or skip breaks, but not both. One that skips them is left out on every day that a break falls on, even a break that isn't shown on the calendars. It's never moved, and "Every few weeks" keeps its rhythm. A break is printed like any entry.
- **Proved:** However it repeats, an entry is on just the days that the calendar, its own dates and the breaks leave it, and its count of times goes by those days. No day has both a break and an entry that skips breaks.
- The form's preview, turning to an entry's first week and the circles on small calendars go by those days too.
- **Checked:** An entry's times and dates are in order, and a weekly one has a weekday. So the form refuses an end with no start, an end that isn't after the start, a last date before the first, and no weekday, and it says why.
- **Proved:** Saving an entry loses, changes and moves no other. An edit leaves no second copy, unless another tab has changed that entry meanwhile, in which case both versions are kept.

### Lists of entries

- **Proved:** A day's entries are just those that are on it. The untimed ones come first, in your order, and then the timed ones by start, with ties in your order. Writing them on the monthly, weekly and daily pages is only tested.
- Weekly and daily lists print "16:30–17:15 Swimming", or "16:30 Swimming" with no end. Rulers and monthly pages print only the start.
- A month's entry list gives each unbroken run of "Several days" once, at its first day, as "Mon 25 – Fri 29 · Camp". The run is trimmed to the month and the book, and a single day reads as any other entry does.
- **Proved:** Such a run stays inside the month, and covers only days that its entry is on. That the list has every run, whole and once, is only tested.
- **Proved:** A list uses no more lines than it has, and drops no line of a name while it has an empty one. Every entry starts a line, or else the last line counts those that don't. How many lines a list has, how a name is broken into them, what they say, and who gets the spare ones are only tested.
- The count reads "+2 more", or just "+2" in a narrow column.
- Spare lines go to the entries that need them, in the list's order, and later lines are indented. An entry that still doesn't fit ends its last line with "…", so none prints over another day.

### Hour rulers

Entries go on weekly days that are ruled in hours, and on the daily layout's hour rulers. Other rulers stay empty, and so do notes that are ruled in hours.

- **Proved:** An entry that starts within a ruler's hours goes in the one row that holds its start, and leaves the day's list. Any other stays in the list. Which rulers a day has, where the rows are drawn, and the shades are only tested.
- A ruler from 7 to 21 takes 07:00, but not 21:00. It takes entries even from a list on the facing page, and two daily rulers that have the same hour both show it.
- Each row is a small list, clear of the hour's number, and wraps, cuts and counts as lists do. Its dotted half-hour line is left out where it would run through an entry.
- If a short ruler's hours don't go evenly into its rows, its last row keeps the scale of the others.
- An entry that has an end lightly shades its ruler from start to end, to scale, stopping at the ruler's foot. Overlapping shades merge, and can be written over.
- Only an entry that's on a ruler shades it, so one from 06:00 to 08:00 leaves a ruler from 7 unshaded. An entry that's only counted in its row is still shaded.

### Long words and the cover's title

- A word that's wider than its line starts a line of its own. It's broken after its last hyphen that fits, or else between characters, but never inside an accented letter or an emoji. A break between two Latin, Greek or Cyrillic letters gets a hyphen. There's no dictionary.
- The cover's title is never cut. It shrinks to keep its words whole, and a word that would then be smaller than the dates beneath it is broken in the same way, with no indent.

### Printing

"Pages in order" is for printing on both sides, or for a PDF with working links. "Folded booklets" puts two pages on a side. Either takes the whole book, or the pages that you choose, which then make booklets of their own.

**Choosing pages**

- "From page" and "To page" take the book's own page numbers. Both ends are included, and they may be the same. Each time that the dialog opens, they cover the whole book.
- **Proved:** They're accepted exactly when both are whole numbers, in order, and pages of the book, and then those are the pages chosen. Otherwise the dialog says why it won't print, and that reason is only tested.
- The dialog's heading counts the pages that you chose, and its folding instructions go by them too.
- The dialog says how many of those pages have entries that are only counted, and says nothing if none has. Habits that are counted aren't entries. The warning never stops you printing, and the dialog opens without waiting for it. Its button closes the dialog and opens the book at the first such page, in place of the designer or all the pages.
- If the design changes while the dialog is open, "To page" follows the end of the book, unless you've typed in it. If it changes just after you press Print, nothing is printed, and the page says so.
- Your choice of pages is for that one printing. It isn't saved, and it isn't a step for Undo. The browser's own Print command gives the whole book, in the format that was last chosen in the dialog.

**On paper**

- **Proved:** Both formats have each chosen page once, and no other. Even pages go on the backs of sheets, or on the left in a booklet, and booklets read straight through when they're folded.
- If the first page is an even one, a blank page goes before it, in both formats, so that two-page layouts still face each other. Booklets also end with up to three blank pages, to fill their sheets. The dialog tells you of both. In order, an odd number of sides leaves the last sheet's back empty, with no blank page for it in the PDF.
- **Proved:** No blank comes between two chosen pages, no sheet is all blank, and the whole book gets no blanks. The count of sheets is the paper that the pages and blanks fill.
- Nothing on the screen adds to a printout, not even a notice. That goes for the browser's own Print command too.
- A page looks just as it does in the whole book, with its number, its references and its tabs. If your choice begins or ends in the middle of a two-page layout, just that half is printed.
- A reference is a link only if its page is in the PDF, and is otherwise printed as usual. Booklets have no links.

### Undo

- Ctrl+Z undoes a change, and Ctrl+Shift+Z redoes it. What you type in one visit to a field is one change, however slowly you type it.
- In "First day" or "Last day", Ctrl+Z takes back what you've typed in that visit, even if it's half-typed or refused, and nothing else. If you've typed nothing, it does what the Undo button does. Ctrl+Shift+Z does what Redo does.
- In a text field, the keys are the browser's, and work only on that field's own typing. They do nothing there if another text field has been typed in since.
- They do nothing in a dialog's other controls. That includes the entry form's date fields, since an entry isn't a change until it's saved.

### Saving and files

- A typed date is saved after a short pause, or on leaving its field. Any other change is saved at once, and what's saved outlasts a crash of the browser.
- All tabs share one design. A tab that has missed another's change shows it, and asks you to make yours again.
- If a save can't be read, the page starts a new planner and offers that save's exact text as a download. The offer outlasts edits, reloads and further damage. Dismissing it deletes the text.
- A bad file is refused without a question. That includes one that fails either check above, has a break that skips breaks, or gives an entry a date that its form has no field for, such as a last date for "Just once".
- Designs from before entries had times, dates and breaks still open, and print as they did.

### Replacing your work

- **Proved:** Unless the page asks first, "Start over", "Open a copy", a template and "Two facing pages" lose you no entry, title or dates, and no block of a layout that isn't a template. An untouched new planner is the exception. That the page asks no more often than it should is only tested.
- "Start over" and "Open a copy" offer the present design as a download when they ask. They don't ask if it's the same as its replacement, or as the new planner that you'd get today.
- A template asks if the layout that it replaces isn't one of the templates.
- Turning off "Two facing pages" asks if blocks would go, and says how many. It's refused if the second page has dates.
- Cancel has the focus, and it and Escape change nothing. Agreeing is one change, which Undo takes back. The keyboard shortcuts do nothing while the page asks.
- If another tab changes the design meanwhile, the question goes, nothing is replaced, and the page says so.

### The screen

- Notices cover no control for turning pages. They show in the top bar, or over the totals if a save fails. In a narrow window they're at its foot, and the page controls move up far enough to clear two.
- In a dark or light contrast theme, pages keep their white paper and their inks, and so do the inks' buttons. The theme's own colors mark the other choices.

## Working on the code

    stet test           # the page tests need Chromium
    stet test --scripts # also reads back real PDFs and pixels, presses real keys, and crashes the browser
    stet prove
    stet release        # writes the site to site/dist

In site/src, rules/ has the dates, layouts, entries, page numbers and the order for printing. drawing/ turns a page into lines and text, as plain values in millimeters. state/ and views/ are the page itself.

The three main rules are proved in [promises.stet](site/src/rules/promises.stet), [drawn_promises.stet](site/src/drawing/drawn_promises.stet) and the claims of [draw_page](site/src/drawing/pages.stet). The other proofs are in [entry_promises.stet](site/src/rules/entry_promises.stet), in [print_promises.stet](site/src/rules/print_promises.stet), and on the functions that they're about.

A module's tests are in the .tests file beside it. Shared helpers are in [samples.tests](site/src/rules/samples.tests) for dates, entries and templates, [designs.tests](site/src/drawing/designs.tests) for drawn pages, [browsing.tests](site/src/browsing.tests) for tabs, and test/support for the scripts. These checks go further:

| Where | What it checks |
|-|-|
| [book_model.tests](site/src/rules/book_model.tests) | The order of the book's pages matches a slow model. |
| [proofreading.tests](site/src/drawing/proofreading.tests) | In generated designs, each date is by its weekday, entries and references, and text is legible and doesn't overlap. |
| [timetable.tests](site/src/drawing/timetable.tests), [test/timetable.mjs](test/timetable.mjs) | Entries and shades are in their rows, and the longest book's warning is true. |
| [readme.tests](site/src/readme.tests) | The example above gives its counts in three different years. |
| [test/whole_year.mjs](test/whole_year.mjs) | A real PDF of 2027 keeps the three main rules, and every link is right. |
| [test/paper_sizes.mjs](test/paper_sizes.mjs), [test/chosen_pages.mjs](test/chosen_pages.mjs), [test/notices_on_paper.mjs](test/notices_on_paper.mjs) | Real PDFs have the right paper, margins and pages, whatever is on the screen. |
| [test/letter_widths.mjs](test/letter_widths.mjs) | No letter is wider in the browser than in the table of widths. |
| [test/undo_keys.mjs](test/undo_keys.mjs), [test/undo_fields.mjs](test/undo_fields.mjs) | Real keys take back a visit to a date field, and reach no other field. |
| [test/contrast_themes.mjs](test/contrast_themes.mjs) | Every screen can be read in Chromium's emulation of two contrast themes. |
| [test/crash.mjs](test/crash.mjs) | A killed browser keeps the design. |

The page uses Stet's look, icons, tabs, dialogs, toasts, tooltips, shortcuts, uploads, sortable, zoomable and undo. It leaves out these parts:

- extra/data_table, because the calendars are drawings for paper, and the entries are a list that's put in order by hand.
- extra/sortable for the blocks, because they move and resize on a grid and have no order.
- extra/panes, because the tools need only one width, and the book scales to fill the rest.
- `dialog.confirm`, because its question has no room for a download button. The page asks in an AlertDialog.
- Menus and comboboxes, because every list of choices is short and plain enough for a select.
- MultiSelect for the weekdays, because seven checkboxes show them all at once, with nothing to search.
