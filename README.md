# Planner Maker

A web page for designing a paper planner. You lay out one month, one week and one day, and it repeats them over your dates as a numbered book, with page references between the months, weeks and days. It has no server, and saves your design in the browser.

It's written in Stet, whose pages are experimental, and has been tried only in Chromium.

    stet run --watch    # serves it at http://127.0.0.1:8080, and needs Node 22.15 or later
    stet test           # the page tests need Chromium
    stet test --scripts # also reads back real PDFs, and crashes the browser
    stet prove
    stet release        # writes the site to site/dist

## Questions for the owner

The spec doesn't settle these.

1. **Should replacing someone's work ask first?** A template, Start over, Open a copy and turning off "Two facing pages" all discard work at once, and the last does so without a word. Undo brings it back, but not after a reload or a change in another tab. The page could ask first, or keep the design that was replaced.
2. **Should a long word be broken across lines?** An entry wraps only at spaces, so a long word, or a name in Chinese or Japanese, is cut short even in a day that has empty lines.
3. **Should a save that can't be read be offered as a download?** The page says so and starts a new planner. The old text stays in the browser's storage, where only a programmer can reach it.

## Using it

- **Book** has the dates, the first weekday, the page size and the look. The book lies open beside it. Click a page reference to follow it, or see all the pages at once.
- **Layouts** starts each layout from a template. Add notes, hour rulers, habit grids, small calendars and entry lists, and drag them into place. An arrow key moves a block to the next place that takes it, which may be across the fold or in exchange with a neighbor. Shift and an arrow resizes it, and Delete removes it.
- **Entries** are things like the last Friday of each month, a birthday, or every second week.
- **Print** gives the pages in order, which in a PDF has working links, or two to a side for folding into booklets.

Ctrl+Z undoes a change, and Ctrl+Shift+Z redoes it. What you type in one visit to a field is one change.

Each change is saved at once, and outlasts a crash of the browser. All tabs share one design. A tab that has missed another's change shows it, and asks you to make yours again.

## The rules that it keeps

These three are **proved** for every range, first weekday and layout that a design can have, in [promises.stet](site/src/rules/promises.stet), [drawn_promises.stet](site/src/drawing/drawn_promises.stet) and the claims of [draw_page](site/src/drawing/pages.stet).

1. **Every date in the range appears exactly once in the weekly pages,** leap days included. Over all those pages, exactly one day block has the date, and each page writes its blocks' dates once.
2. **A week that straddles two months is printed once, and both months point to its true page.** For each date in the range, its week starts on just one page, and the page where its month's calendar starts has that page's number written on it, as a link.
3. **Two-page layouts always start on a left page,** which is an even one, and end on the page that faces it.

Those proofs stop at the book's list of pages, and the day blocks' dates and week references that are written on each. Where they stand on the page, that a week's heading and footer repeat no date, and how pages get onto a screen or paper, are only tested. So is that a page is drawn without a panic, since the claims are about calls that return.

These are proved too:

- A book has each month and week that touches its range, and each day if daily pages are chosen, and no others. Its weeks come in order, and so do its days.
- Every page but the cover has its own number written on it.
- A book's length is a multiple of four. The booklet order has each page exactly once, with the even ones on the left, and folded booklets read straight through. Printing in that order is only tested.
- In all seven ways of repeating, an entry falls on just the days that the standard calendar gives it. A day's list has just the entries that fall on it, in your order. Writing that list on the page is only tested.
- Saving an entry in a design loses, changes and moves no other, and an edit leaves no second copy unless another tab has changed that entry meanwhile. The form that feeds it is only tested.
- Two dates are accepted as a range exactly when they're in order and within the limits below.

One rule is **checked at run time,** on every edit and every file that's opened: a layout's blocks fit its pages and don't overlap, a weekly one has each of its seven days once and no calendar or entry list, and a monthly one has one calendar. It's proved that no layout gets round that check, and that none is refused for any other reason. The claims share the check's own idea of what fits, so that is only tested, and so is which arrangement a drag or a key proposes.

The rest is **only tested**:

| What | Where |
|-|-|
| The order of the months, which month a straddling week follows, and where the cover, overview and notes pages go | [book_model.tests](site/src/rules/book_model.tests), against a slow model |
| That each date is by its weekday, its entries, its week's number and the right page references, and that text is legible and, by estimated letter widths, doesn't overlap | [proofreading.tests](site/src/drawing/proofreading.tests), on generated designs |
| That a block's drawing stays inside it, and its rulings | [blocks.tests](site/src/drawing/blocks.tests) |
| That the browser shows what was drawn, and all that the controls do, with saving and Undo | The tests in site/src/views |
| That a tab which missed a save erases nothing, and that a killed browser keeps the design | [planner.tests](site/src/state/planner.tests), [test/crash.mjs](test/crash.mjs) |
| That a real PDF has the right paper, sides and margins, for each page size in both formats | [test/paper_sizes.mjs](test/paper_sizes.mjs) |
| The three rules and every link, in a real PDF of 2027 | [test/whole_year.mjs](test/whole_year.mjs) |

Nothing has been tried on a real printer.

## Where the spec was silent

- A book covers from one day to three years (1,096 days), within the years 1900 to 2999. Its words are English, and its clock has 24 hours.
- A straddling week follows the month that has most of its days, unless you choose the month it starts or ends in. It gets both months' thumb tabs.
- In the first and last weeks, days outside the range are left undated.
- A weekly layout takes no small calendar or entry list, since they'd print its dates again.
- Monthly and weekly pages are always in the book, and daily ones are optional.
- A notes page goes in wherever a two-page layout would otherwise start on the right, and up to three more end the book. The cover is page 1.
- A week has the number of the ISO week that holds most of its days.
- An entry on the 31st, or on 29 February, goes on the last day of a month that's too short.
- Entries that don't fit a day are shortened, and then counted, as in "+2 more", or just "+2" in a narrow column.

## The code

In site/src, rules/ has the dates, layouts, entries and page numbers. drawing/ turns a page into lines and text, as plain values in millimeters. state/ and views/ are the page itself.

The page uses Stet's look, icons, tabs, dialogs, toasts, tooltips, shortcuts, uploads, sortable, zoomable and undo. It leaves out these parts:

- extra/data_table, because the calendars are drawings for paper, and the entries are a list that's put in order by hand.
- extra/sortable for the blocks, because they move and resize on a grid and have no order.
- extra/panes, because the tools need only one width, and the book scales to fill the rest.
- Menus and comboboxes, because every list of choices is short and plain enough for a select.
