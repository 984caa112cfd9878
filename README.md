# Eggs and Foster Nests

A breeding season calendar for a rare bird's recovery program. It matches eggs with incubators and foster parents, projects the clutch that follows each removal, and shows when the incubators and rearing pens will overflow.

It runs in the browser with no server, and saves there. It's written in Stet, whose pages are experimental, and has been tried only in Chromium.

    stet run --watch    # serves it at http://127.0.0.1:8080
    stet test           # needs Node 22.15 or later, and Chromium
    stet prove
    stet release        # writes the site to site/dist

## Using it

The first visit shows a made-up season with two problems to solve. **Season** starts your own or downloads it, and **Open** reads a download back.

1. Set the species' **Timings**. The five presets are rough figures, so check them against your own.
2. **Add** the breeding pairs, incubators and foster pairs, and each clutch as it's laid. Click a name in the calendar to change it.
3. **Click an egg's bar** on the day of a move, and choose where it goes. The fosters that suit it light up, and the others say why they don't.
4. **Drag a cut** to change its day, or focus it and use the arrows. The projected clutches and the counts follow as you drag.
5. Enter each hatch or failure. **Hatching** lists the fosters that will be ready for each egg, and **Diary** prints the work day by day.

The last 200 changes can be undone, until the page is reloaded, or another tab changes the season.

## Late eggs

An egg is late when its laying is entered, no hatch or failure is, and its due dates ended before today. It keeps those due dates, and is listed as overdue. A projected egg is never late.

- Its bar runs through today, and grows as the date changes. **It stops at 150 days old.**
- On those days it's in its last planned place, counts there, and can be moved as on any other day. If a move was planned for an age past its due dates, as can happen when the timings are shortened, it's made when the bar reaches that age.
- It's taken to be unhatched, so its hatching window is its bar's last day alone. The pens, the nests, the warnings and the removal of its clutch go by that. It holds no room in an incubator for tomorrow.
- No foster pair is suggested for it, but one can be chosen by hand.

## How the brief was read

These are choices that the brief left open, and a keeper should check them.

- **Age.** An egg is 0 days old on the day it's laid. It spends the day of a move in its new place. Moves are planned by age, so they shift with a projected or corrected laying date.
- **Removal.** A clutch is removed from the day that its parents' nest stays empty, whether its eggs were moved or failed. If one may hatch there, nothing is projected. Projected eggs can be planned for, and count everywhere.
- **Readiness** is a range of days of a foster pair's own sitting. Each entry is one sitting.
- **Room** in a nest means room on every day from the move to the end of that sitting. A chick stays, and counts. The fosters' own eggs don't.
- **Counts allow for the worst.** An egg keeps its place to the end of its window, and its chick is counted from the start of it. Only a chick from an incubator needs a pen.
- **The keeper decides.** An unsuitable foster or a full incubator can still be chosen, and is listed as a problem.
- A season's laying and sitting dates have to be within a year of each other, which catches a mistyped year.

## The rules, and what's proved

The rules are in site/src/rules, which knows nothing of the page.

**Every egg has exactly one place on every day until it hatches.** It's proved that every laid egg is on the calendar, in its planned place, on each day until its hatch or failure. If neither is entered, that's through its due dates, and through today up to 150 days old (projection.stet). A projected egg is proved to have a place to the end of its window, and any egg's spells to cover its days with no gap or overlap (egg.stet). That the page gives the rules today's date is only tested. That each place still exists is checked whenever a season is opened or a form is saved.

**Moving an egg never changes its age.** It's proved that a move changes nothing in the season but that egg's journey (moves.stet), and that an entered egg's laying and due dates come from its entry and the species alone, even if it's late (projection.stet). That a projected egg keeps its dates when it's moved is only tested. Those dates do follow the removal of the clutch before it. That each move puts the egg where it was sent is only tested too.

**A foster pair is suggested only if its readiness covers the whole hatching window and its nest has room.** It's proved that a pair is suggested exactly when the egg isn't late, and the pair is ready on every day of the window, has begun to sit by the move, and has room beside the other eggs and chicks (matching.stet). Listing those other eggs, as they'd be after the move, is only tested.

**Removing a clutch projects the next.** The day of removal is proved, as are whether and when a pair lays again, and that this is never while an egg of that clutch is still to be under it (clutch.stet, projection.stet). Laying out the projected eggs from that day is only tested.

**Overflows.** It's proved which eggs and chicks count in an incubator, a nest or the pens, with a late egg counting where it lies, and that a day is part of an overflow exactly when the count is over the room (occupancy.stet). Choosing the days to search, each overflow's peak, and that a late egg can't hatch before its bar's last day are only tested.

Everything else is only tested: the other warnings, the diary, the forms, saving, and all that's drawn. The calendar's tests measure its bars in Chromium, and compare them with dates that were worked out by hand.

## Stet's parts

The page uses the starter's look, icons, dialog, menus, tabs, toasts, tooltips, shortcuts, uploads' file button, extra/data_table and extra/undo. These were left:

- **extra/data_table for the calendar,** whose bars run across days and aren't cells. The Hatching list does use it.
- **extra/zoomable** scales a whole picture, and the names and dates have to stay in place as the days scroll.
- **extra/panes** and its divider measure in pixels, and a cut snaps to days. The side panel has one width.
- **extra/sortable,** since nothing is put in order by hand.
- **widgets/combobox,** since the lists of places and presets are short enough for a select.
