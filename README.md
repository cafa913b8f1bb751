# Planner Maker

A web page for designing a paper planner. You lay out one month, one week and one day, and it repeats them over your dates as a numbered book, with page references between the months, weeks and days. It has no server, and saves your design in the browser.

It's written in Stet, whose pages are experimental, and has been tried only in Chromium.

    stet run --watch    # serves it at http://127.0.0.1:8080, and needs Node 22.15 or later
    stet test           # the page tests need Chromium
    stet prove
    stet release        # writes the site to site/dist

## Using it

- **Book** has the dates, the first weekday, the page size and the look. The book lies open beside it. Click a page reference to follow it, or see all the pages at once.
- **Layouts** starts each layout from a template. Add notes, hour rulers, habit grids, small calendars and entry lists, and drag them into place. The arrow keys move a block, Shift and an arrow resizes it, and Delete removes it.
- **Entries** are things like the last Friday of each month, a birthday, or every second week.
- **Print** gives the pages in order, which in a PDF has working links, or two to a side for folding into booklets.

Ctrl+Z undoes a change, and Ctrl+Shift+Z redoes it.

## The rules that it keeps

These three are **proved** for every range, first weekday and layout that a design can have, in [promises.stet](site/src/rules/promises.stet). The proofs are about the book's list of pages and the values that the drawing is given. Turning those into lines and text is only tested.

1. **Every date in the range appears exactly once in the weekly pages,** leap days included. Over all those pages, exactly one day block has the date.
2. **A week that straddles two months is printed once, and both months point to its true page.** For each date in the range, its week starts on just one page, and its month's calendar has a row for that week with that page's number.
3. **Two-page layouts always start on a left page,** which is an even one, and end on the page that faces it.

These are proved too:

- No layout has blocks that overlap. A weekly one has each of its seven days once, and a monthly one has one calendar. This is checked on every edit and on every file that's opened, and one that would break it is refused.
- A book's length is a multiple of four. The booklet order has each page exactly once, with the even ones on the left.
- The day that's worked out for "the last Friday" of a month is a Friday in its last seven days, and likewise for the other weekdays and for the first to the fourth. Putting entries on those days is only tested.

These are **only tested**: that months, weeks and days come in order; that folded booklets read straight through; the other ways an entry repeats; week numbers; the references to months and days; that a block's drawing stays inside it; and everything that the controls do, with saving and Undo. The sizes and page counts of real PDFs were checked by hand, and nothing has been tried on a real printer.

## Where the spec was silent

- A book covers from one day to three years (1,096 days), within the years 1900 to 2999. Its words are English, and its clock has 24 hours.
- A straddling week follows the month that has most of its days, unless you choose the month it starts or ends in. It gets both months' thumb tabs.
- In the first and last weeks, days outside the range are left undated.
- A weekly layout takes no small calendar or entry list, since they'd print its dates again.
- Monthly and weekly pages are always in the book, and daily ones are optional.
- A notes page goes in wherever a two-page layout would otherwise start on the right, and up to three more end the book. The cover is page 1.
- A week has the number of the ISO week that holds most of its days.
- An entry on the 31st, or on 29 February, goes on the last day of a month that's too short.
- Entries that don't fit a day are shortened, and then counted, as in "+2 more".

## The code

In site/src, rules/ has the dates, layouts, entries and page numbers. drawing/ turns a page into lines and text, as plain values in millimeters. state/ and views/ are the page itself.

The page uses Stet's look, icons, tabs, dialogs, toasts, tooltips, shortcuts, uploads, sortable, zoomable and undo. It leaves out these parts:

- extra/data_table, because the calendars are drawings for paper, and the entries are a list that's put in order by hand.
- extra/sortable for the blocks, because they move and resize on a grid and have no order.
- extra/panes, because the tools need only one width, and the book scales to fill the rest.
- Menus and comboboxes, because every list of choices is short and plain enough for a select.
