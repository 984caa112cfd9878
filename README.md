# Eggs and Foster Nests

A breeding season calendar for a rare bird's recovery program. It matches eggs with incubators and foster parents, projects the clutch that follows each removal, and shows when the incubators and rearing pens will overflow.

It runs in the browser with no server, and saves there. It's written in Stet, whose pages are experimental, and has been tried only in Chromium.

    stet run --watch    # serves it at http://127.0.0.1:8080
    stet test           # needs Node 22.15 or later, and Chromium
    stet prove
    stet release        # writes the site to site/dist

## Using it

The first visit shows a made-up season with two problems to solve. **Season** starts your own or downloads it, and **Open** reads a download back.

1. Set the species' **Timings**. The five presets are rough figures, so check them against your own.
2. **Add** the breeding pairs, incubators and foster pairs, and each clutch as it's laid. Click a name in the calendar to change it. No two places can share a name, and an incubator or a foster pair can't be named "Parents" or "Rearing pens", though one that already is may stay so.
3. **Click an egg's bar** on the day of a move, and choose where it goes. The fosters that suit it light up, and the others say why they don't. A full nest may offer a swap.
4. **Drag a cut** to change its day, or focus it and use the arrows. A drag takes the cut that's nearest to where it begins, and follows that finger alone. The projected clutches and the counts follow as you drag.
5. Enter each hatch or failure. **Hatching** lists the fosters that will be ready for each egg, or matches them all at once, and **Diary** prints the work day by day.

Under **Its spells**, a list changes the place of that spell alone. A place that's stepped to with the keys is saved on Enter, or when the list is left. Until then, Escape or the undo key takes the step back.

The calendar's tips need the pointer. Only they show how many are in a foster nest, the exact dates of a count, and a chick's dates in the pens. An overflow is also listed in words.

The last 200 changes can be undone, until the page is reloaded, or another tab changes the season. A form that's left open can't be saved once another tab has changed what it shows, except for a new season's, which starts with the timings that are in it.

## Swaps

Where a pair is ready for the selected egg but full, the panel suggests a swap with each egg that's in their nest on the selected day. Swaps follow the pairs that suit, in the calendar's order of pairs and then of eggs. Hatching and Match fosters suggest none.

- **What it does.** The selected egg goes to that pair from that day until it hatches. The other egg goes to the place that the selected one had on that day, for the rest of its spell in the nest, and its later moves stay. These are an ordinary fostering and an ordinary cut, and one undo takes both back. As with any such move, dropping a return to the parents can shift a projected clutch, and a cut in the last spell replaces a plan that's out of sight past the bar's end.
- **What it leaves.** Neither egg's place changes before that day, and no other egg's plan changes. Marks don't stop a swap, and stay with their eggs.
- **When there's none.** The selected egg is late, or is under its parents on that day, or either egg has an outcome.
- **A swap suggests no pair that doesn't suit.** The brief's rule on readiness and room holds for both eggs, as they'd be after the swap. So there's none if the nest would still be full on some day, as when the other egg may have hatched there already, or comes back, or a third is to come. And if the other egg would go to fosters, they have to be sitting, be ready for its whole window and have room, even if it would leave them before it hatches.
- **The keeper decides the rest.** A late egg can be carried away to an incubator. A swap may overflow an incubator or the pens, which is then listed as a problem. The full pair is still among those that don't suit, to be chosen without a swap.

## Matching fosters

**Match fosters**, on Hatching, proposes a whole plan. It follows any change to the season or the date, and nothing moves until it's accepted. Accepting makes ordinary moves, and one undo takes them all back.

- **Which eggs.** An egg takes part if it has no outcome, isn't late, and is planned to be in an incubator on every day of its hatching window. A projected egg does too, unless its expected day has passed. Every other egg keeps its plan, and its room in any nest.
- **Marks.** In Hatching, an egg with no outcome can be marked *foster first* or *hand-rear*. A hand-rear egg takes no part, but can still be fostered by hand. A mark stays with its egg as the plan does, so it comes back with a hidden egg or when an outcome is taken back, and goes when the egg is deleted.
- **Who gets a nest.** A pair can take an egg if it would be suggested for a move on the day that the window opens, with the other proposed eggs counted too. The eggs are ranked: foster first, then laid before projected, then by first due date, then in the calendar's order. Going down the ranks, an egg is chosen if it and those chosen so far can all have nests, however they're shuffled.
- **Which nest.** Going down again, each chosen egg gets the pair whose sitting ends soonest, of those that still leave nests for the rest. Ties go by the calendar's order.
- **Which day.** The keeper sets how many days before its window an egg should move, from 0 to 30. That's saved with the season, is 3 in a new one, and never changes who goes where. Moves are planned earliest window first, with ties in the calendar's order, each on the first day from then on which its pair would be suggested. It's never before today or the egg's laying, nor on or before the last day that its bar has under parents or fosters.
- **What it shows.** Each move, each egg that's left over with the pairs that are ready for it but full, and the most chicks in the pens from today on, before and after. With no move to propose, it says why.

## Eggs that never come

- While a later clutch is entered, an earlier clutch's awaited eggs are off the calendar, and count for nothing. Deleting the later clutch brings them back, with their plans.
- From the day after its expected day, a projected egg is listed under Needs attention. If an entered clutch awaits it, that also says that the clutch can be made smaller. The egg keeps its dates and still counts, and is never overdue. Once its due dates are over too, Hatching says "Not laid" in place of its fosters.
- A pair can be marked as **finished laying**, from its name in the calendar or from one of its projected eggs. It then has no projected or awaited eggs, and its laid eggs are unchanged. Taking the mark off, from its name, brings the others back with their plans.
- Hidden eggs don't stop a place from being deleted. They come back without their moves to it.
- Entering another laid egg, in any of the pair's clutches, clears the mark, and so does a new season. Correcting a date doesn't.

## Due and late eggs

A laid egg with no hatch or failure entered is taken to be unhatched, so its hatching window leaves out the days before today. Removal, the pens, the nests, the warnings, the suggestions and the stripes all go by that window. Its due dates don't change, and a projected egg's window is all of its due dates.

Once its first due date has passed, the diary also lists it under today: that it may hatch and by when, or that it's overdue.

An egg is late when its laying is entered, no hatch or failure is, and its due dates ended before today. It keeps those due dates, and is listed as overdue. A projected egg is never late.

- Its bar runs through today, and grows as the date changes. **It stops at 150 days old.**
- On those days it's in its last planned place, counts there, and can be moved as on any other day. If a move was planned for an age past its due dates, as can happen when the timings are shortened, it's made when the bar reaches that age.
- Its hatching window is its bar's last day alone. It holds no room in an incubator for tomorrow, so an overflow with it shows only on the day.
- No foster pair is suggested for it, but one can be chosen by hand.

## Hatches and failures

- The outcome form refuses a hatch or failure after today, and a hatch at less than half the shortest incubation. Only that form checks: a season that already holds one still opens, and correcting a laying date or the timings can still leave a hatch that early.
- An egg's laying date can't be blanked, nor its clutch made too small for it, while it has a hatch or failure. **It's still an egg**, in the outcome form, takes that back. Deleting a whole clutch or pair does drop its outcomes.
- A laying may be entered for a future day, as that's how a season is planned ahead.

## Mistyped years

- If a laying date, a sitting date or "No clutch begins after" is entered or changed to **more than 180 days from today**, the first Save stores nothing. It shows that date with its year, and asks if it's right. A second Save with the same dates stores it. A date that's left as it was isn't asked about, nor is one in a file that's opened.
- Any refusal comes before that question. A season's laying and sitting dates have to be within a year of each other, and that refusal names the earliest and the latest, with their years and whose they are.

## Correcting a laying date

- A move that's dated today or earlier keeps its date. If the laying now falls on or after it, the egg starts in the place of the last such move. If the laying is made earlier, the days that it adds up to today are spent under the parents.
- A later move shifts with the laying, but never to before tomorrow. If two then fall on one day, the later one stands.
- A hatch or failure stays on its day. If a season holds a hatch that's after today, the moves up to that day keep their dates too, so that the chick stays where it hatched.
- A projected egg's moves go by age, also when its laying is first entered, and when a correction shifts its expected day.

## How the brief was read

These are choices that the brief left open, and a keeper should check them.

- **Age.** An egg is 0 days old on the day it's laid. It spends the day of a move in its new place. Moves are planned by age, so they shift with a projected laying date. A corrected one shifts only those that are still to come.
- **Removal.** A clutch is removed from the day that its parents' nest stays empty, whether its eggs were moved or failed. If one may hatch there, nothing is projected. That goes for a laid egg of an earlier clutch too, unless its bar ended before this clutch began. Projected eggs can be planned for, and count everywhere.
- **Readiness** is a range of days of a foster pair's own sitting. Each entry is one sitting.
- **Room** in a nest means room on every day from the move to the end of that sitting. A chick stays, and counts. The fosters' own eggs don't. A nest overflows only while its fosters sit.
- **Counts allow for the worst.** An egg keeps its place to the end of its window, and its chick is counted from the start of it. Only a chick from an incubator needs a pen.
- **The keeper decides.** An unsuitable foster or a full incubator can still be chosen, and is listed as a problem.

## The rules, and what's proved

Here a *spell* is an egg's stay in one place, a *cut* is the move that begins one, and an egg's *window* is the days on which it may hatch. The files that are named are in site/src/rules.

Three limits apply to all that follows:

- **The proofs cover the rules, and not the page.** That the page gives the rules the right season, egg and day, and draws their answers, is only tested.
- **A rule could stop with an error, and give no answer.** That's ruled out only for working out a pair's clutches, which is also proved to finish.
- **A plan goes by an egg's age, and not by dates.** When a laying date shifts, a projected egg's moves shift too, as do a laid egg's moves after today, and they can crowd another nest or incubator. That's then listed as a problem. Any change to an egg's days under its parents can shift their projected clutches in this way, even if it comes from a suggestion or a swap.

**Every egg has exactly one place on every day until it hatches.** It's proved that (projection.stet, egg.stet, moves.stet, records.stet):

- A laid egg is in its planned place on each day until its hatch or failure. If neither is entered, it's there through its due dates, and then through today, up to 150 days old. A projected egg is in its planned place through its due dates.
- A laid egg with no outcome may hatch only on its due dates from today on or, once it's late, on its bar's last day. So it's never taken to have hatched before today, unless its bar has stopped at 150 days.
- An egg's spells cover its bar with no gap or overlap, and end only where it moves or its bar ends.
- The counts are made from a list that has each laid and projected egg once, and no other.
- Moving an egg to one of the season's places never leaves it in a place that doesn't exist.
- A place can be deleted exactly when no egg's bar has a day there. If a plan that's out of sight would send an egg there, the egg stays where it was instead.

That each place exists is also checked whenever a season is opened or a form is saved.

**Moving an egg never changes its age.** It's proved that (moves.stet):

- The egg keeps its laying and due dates, even if it's projected or late. No other egg changes, except those in its pair's later projected clutches.
- Cutting a spell, fostering, dragging a cut and removing a clutch each put the egg where it was sent, on just the days that they cover. The rest of its bar stays as it was.
- If nothing was planned past the end of its bar, a move adds nothing there. So if the egg turns out late, it stays where it is.
- Shortening the timings can leave a plan out of sight past the end of a bar. Fostering the egg, or cutting its last spell, replaces that plan. Removing the clutch replaces only its days under the parents, and other moves leave it alone.

**A foster pair is suggested only if its readiness covers the whole hatching window and its nest has room.** It's proved that (suitability.stet):

- A pair is suggested exactly when the egg isn't late, and the pair has begun to sit by the move, is ready on every day of the window, and has room. Room allows for every other egg and chick, as they'd be after the move.
- Once a suggestion is followed, that nest is within its room from the move to the end of the sitting. The egg stays under a pair that's sitting, and that's ready on any day that it may hatch.
- The reason that's given against a pair is true. Which of several reasons is given isn't proved.

**A swap changes just two eggs' plans, and overfills no nest that it puts an egg in.** It's proved that (swaps.stet):

- Both eggs keep their laying and due dates, even if they're projected, and their places before the swap's day.
- The selected egg is then under the pair to the end of its bar. The other is in its new place for the rest of that spell, and the later days of its bar are as they were.
- No other egg's plan changes, nor does any mark or record.
- A swap is suggested exactly when the rules under Swaps allow it. So a pair that gets an egg has begun to sit, and is ready for that egg's whole window. Its nest is within its room from that day to the end of the sitting.

The order of the swaps, that each is listed once, and that one undo takes a swap back are only tested. The tests compare made-up seasons with a slow model. With every nest full, finding 120 swaps among 200 eggs took 0.03 seconds, and 500 among 1,000 eggs took 0.5, as timed by hand.

**Accepting Match fosters causes no new problem.** It's proved that (matching.stet, proposal.stet):

- Accepting causes no overflow, cold nest or early hatch, and makes no overflow worse.
- It leaves the same eggs on the calendar, projected ones included, with the same laying and due dates, and the same places before today.
- It makes the listed moves, and changes nothing else.
- Only an egg that takes part is moved, and it gives up only days in incubators. It goes to a pair that's sitting, and is ready for its whole window.
- Each move is made by the day that the window opens, and never before today or earlier than the keeper asked.
- The eggs that are left over are just those that take part and have no move. The pairs that are named for each are just those that are ready for it.
- The figure for the most chicks in the pens is right.

The search that chooses the pairs (sharing.stet) isn't proved, so two rules are **checked on every call**: that no other matching would foster more eggs, and that each nest has room. The checks themselves are proved. If one failed, the page would stop with an error, and propose nothing.

That the checks pass is only tested. So are the ranks, which egg gets which pair, that each move is on the first day that it could be, and that a left-over egg's pairs are full. The tests compare made-up seasons with a slow model that tries every suggestion. A proposal for 200 eggs and 60 pairs took 0.2 seconds to appear, and one for 1,000 eggs and 250 pairs took 1.7, as timed by hand.

**Removing a clutch projects the next.** It's proved that (clutch.stet, projection.stet, moves.stet, records.stet):

- Removing a clutch takes each of its eggs from the parents from that day on. If none could have hatched before that day, the clutch counts as removed once any older egg has left the nest too.
- Whether and when the pair lays again follows the timings, and Removal under How the brief was read. It never lays again while an egg of the clutch is still to be laid, or an egg of any of its clutches is still to be under it.
- Each projected clutch is a full one, with its eggs spaced and due by the timings. Clutches are projected until the pair doesn't lay again. The latest entered clutch's awaited eggs follow its newest egg.
- A pair that's finished laying has no projected egg. Nor does a clutch that's followed by an entered one.
- Marking a pair as finished changes no laid egg, plan or other pair. Entering a clutch clears that mark exactly when it adds a laid egg, and no pair is finished in a new season.

**Every overflow and other problem is listed.** It's proved that (occupancy.stet, problems.stet):

- An egg counts where it lies, and a chick in its foster nest or the pens. Each day's count is right.
- A day is listed as an overflow exactly when an incubator or the pens are over their room, or a nest is while its pair sits. Each overflow's peak is right.
- Each cold nest, early hatch, overdue egg and missed laying is listed, on just its days. Only a laid egg is listed as overdue.

The order of the problems, that days in a row make one problem, and which eggs an overflow names are only tested.

**Entering, correcting and deleting records.** It's proved that (records.stet):

- Entering a clutch or a hatch records it, and changes no other clutch's entries.
- Correcting a clutch never loses a hatch or a failure, and leaves each on its day.
- Correcting a laying date never changes where a laid egg hatched, nor where it was on a day up to today that's on its bar both before and after. On each day to come, it's where its later moves take it once they've shifted with the laying. Every other egg keeps its plan by age, unless the clutch no longer has that egg.
- A hatch or failure at up to 150 days old is accepted exactly when it's no later than today and, if it's a hatch, at half the shortest incubation or more. One at an older age can't be entered.
- Deleting a clutch or a pair drops only its own entries and plans, and the plans for the clutches that were projected from it.
- Marking an egg as foster first or hand-rear changes nothing else. Entering or deleting a clutch, or deleting a pair, drops just the marks of the eggs that go. A new season has none.

That a good clutch can be entered or deleted is only tested, and so is the reason that a refusal gives. The tests also compare corrections with a slow model that shifts one move at a time.

**The diary has every move.** It's also proved to be in order, to have nothing that's untrue, and to have under today each laid egg that has fallen due and has no outcome (agenda.stet). That it has each laying and hatch is only tested.

Everything else is only tested: the forms, the checks on names and dates, which cut a drag takes, stepping through a list, the rest of starting a new season, two tabs, undo, saving, and all that's drawn. After every event in a page test, the season has to be one that would open again. The calendar's tests measure its bars in Chromium, and compare them with dates that were worked out by hand.

## Stet's parts

The page uses the starter's look, icons, dialog, menus, tabs, toasts, tooltips, shortcuts, uploads' file button, extra/data_table and extra/undo. These were left:

- **extra/data_table for the calendar,** whose bars run across days and aren't cells. The Hatching list does use it. The proposal's two lists are sentences, as the diary's are, with nothing to sort or page.
- **widgets/dialog for the proposal,** since marks are changed in the list below while it's open.
- **extra/zoomable** scales a whole picture, and the names and dates have to stay in place as the days scroll.
- **extra/panes** and its divider measure in pixels, and a cut snaps to days. The side panel has one width.
- **extra/sortable,** since nothing is put in order by hand.
- **widgets/combobox,** since the lists of places and presets are short enough for a select.
