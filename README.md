# Eggs and Foster Nests

This page is a breeding season calendar for a rare bird's recovery program. A keeper takes eggs from their parents so that they'll lay again, and each egg then needs an incubator, or a foster pair that will be ready when it hatches. The page shows which fosters suit each egg, when each pair should lay again, and when the incubators and rearing pens will overflow.

It runs in the browser with no server, and saves there.

## Starting it

The page is written in Stet, and needs Node 22.15 or later to build. Run this in the project's folder, and open http://127.0.0.1:8080.

    stet run --watch

`stet release` writes the site to site/dist, for any host of plain files.

## Reading the calendar

Days run from left to right, and each egg has a **bar** from its laying to its hatching. "Willow 1b" is the second egg of the pair Willow's first clutch.

- A **place** is the parents' nest, an incubator or a foster pair's nest.
- A **spell** is an egg's stay in one place, and is one colored piece of its bar.
- A **cut** is the grip between two spells, where the egg moves.
- An egg's **plan** is all of its moves, past and future.
- Its **due dates** run from the species' shortest incubation to its longest.
- Its **window** is the days on which it may still hatch, and is drawn striped.
- A **projected** egg is expected but hasn't been laid, and is drawn dashed. If its clutch has been begun, it's also called **awaited**.
- A foster pair's **readiness** is the days of its sitting on which it will accept a chick.

## Solving the example's two problems

The first visit shows a made-up season that's set around today, so these steps work on any date. To get that season back, choose **Season**, and then **Open the example**.

**Needs attention**, beside the calendar, lists two problems. Incubator A may hold 4 eggs from tomorrow, and the rearing pens may later hold 4 chicks. Each has room for 3.

1. Under the incubator's problem, press **Willow 1a**. That selects the egg on the first day of the overflow, and its panel suggests Sedge and Tule.
2. Press **Sedge**. The egg now goes to them tomorrow, three days sooner than was planned.
3. Close the panel with its **×**. Only the pens' problem is left.
4. Under that problem, press **Sorrel 1b**. The panel suggests Tule and Bulrush.
5. Press **Bulrush**, who will rear the chick themselves, and close the panel.

The page now says "Nothing overflows, and every foster pair in the plan will be ready."

## Keeping your own season

1. Choose **Season**, and then **Start a new season**, and enter the species' timings. The five presets are rough figures, so check them against your own. **Timings** changes them later.
2. **Add** the breeding pairs, incubators and foster pairs, and each clutch as it's laid. Click a name in the calendar to change it.
3. Click an egg's bar on the day of a move, and choose where it goes. The fosters that suit it light up, and the others say why they don't.
4. Drag a cut to change its day, or focus it and use the arrow keys.
5. Enter each hatch or failure from the egg's panel.

**Hatching** lists the fosters that suit each egg, and can match them all at once. **Diary** prints the work day by day. **Season** also downloads the season, and **Open** reads a download back.

## The rules

SPEC.md is the owner's brief, and gives three rules. Every egg has exactly one place on every day until it hatches. Moving an egg never changes its age. A foster pair is suggested only if it's ready and has room. The rest fill in what the brief left open, so a keeper should check them.

### Moves

- An egg is 0 days old on the day it's laid, and spends the day of a move in its new place.
- A plan goes by age. So a projected egg's moves shift with its expected day, and keep their ages when its laying is first entered.
- **Move it** changes the rest of one spell, and keeps the later moves. **Foster it** replaces them, and lasts until the egg hatches. **Remove the clutch** takes each of its eggs from the parents from that day on.
- Shortening the timings can leave moves out of sight, past the end of a bar. Fostering the egg or moving it in its last spell replaces them. Removing the clutch replaces only those to the parents, and other moves leave them alone.
- A drag takes the cut that's nearest to where it begins, and follows that pointer alone. The projected clutches and the counts follow it, and Escape cancels it.
- Under **Its spells**, a list changes the place of that spell alone. A place that's stepped to with the keys is saved on Enter, or when the list is left. Until then, Escape or the undo key takes the step back.
- The keeper decides. An unsuitable foster pair or a full incubator can still be chosen, and is then listed as a problem.

### Laying again

- A clutch is removed from the day that its parents' nest stays empty, whether its eggs were moved or failed. That's never before its last egg is laid. The next clutch is projected from that day, and is a full one.
- Nothing is projected if an egg may hatch under the parents. That goes for a laid egg of an earlier clutch too, unless its bar ended before this clutch began. Nor is a clutch projected past the species' most clutches, or after "No clutch begins after".
- Projected eggs can be planned for, and count everywhere. Awaited ones follow their clutch's newest egg.
- From the day after its expected day, a projected egg is listed under Needs attention, but keeps its dates and still counts. If it's awaited, the page adds that its clutch can be made smaller. Once its due dates are over, Hatching says "Not laid" in place of its fosters.
- A pair can be set as **finished laying**, from its name or from one of its projected eggs. That's taken back from its name, by entering another laid egg in any of its clutches, or by a new season, but not by correcting a date.
- A finished pair's projected eggs are **hidden**, and so are a clutch's awaited eggs while a later clutch is entered. A hidden egg counts for nothing, and comes back with its plan when the cause is taken back.

### Due and late eggs

- A laid egg with no hatch or failure entered is taken to be unhatched, so its window is its due dates from today on. A projected egg's window is all of its due dates. Every count, warning and suggestion goes by the window.
- Once a laid egg's first due date has passed, the diary also lists it under today, until its outcome is entered.
- A laid egg is **late** when its due dates ended before today, and it has no outcome. It keeps those dates, and is listed as overdue. A projected egg is never late.
- A late egg's bar runs through today, and stops at 150 days old. Its window is the bar's last day alone.
- On those days it stays in its last planned place, counts there, and can be moved. A move that was out of sight is made when the bar reaches that age.

### Room

- Counts allow for the worst. An egg keeps its place to the end of its window, and its chick is counted from the start of it.
- Only a chick from an incubator needs a pen. A chick in a foster nest stays there and counts, but the fosters' own eggs don't.
- A nest overflows only while its fosters sit.
- Needs attention lists each overflow, each egg in a nest where nobody is sitting, and each that may hatch before its fosters are ready.

### Which fosters suit

A pair **suits** an egg, and is suggested, when all of these hold:

- The egg isn't late.
- The pair has begun to sit by the day of the move, and is ready on every day of the egg's window.
- Its nest has room on every day from the move to the end of its sitting, with every other egg and chick as they'd be after the move.

Each foster entry stands for one sitting. An egg that has hatched or failed gets no suggestions, and can be moved to any place.

### Swaps

Where a pair is ready for the selected egg but full, the panel suggests a **swap** with each egg that's in their nest on the selected day. Swaps are listed after the pairs that suit, in the calendar's order of pairs and then of eggs. Hatching suggests none.

- The selected egg is fostered by that pair from that day. The other egg takes the selected one's place for the rest of its spell, and its later moves stay. These are two ordinary moves, and one undo takes both back.
- There's no swap if the selected egg is under its parents on that day, or if either egg has an outcome.
- The pair has to suit the selected egg once the swap is made. So there's none if the other egg may have hatched there already, or comes back, or if a third egg is to come and fill the nest.
- If the other egg would go to fosters, they have to suit it too, even if it would leave them before it hatches. A late egg can be carried away to an incubator.
- A swap may overflow an incubator or the pens, which is then listed as a problem.

### Match fosters

**Match fosters**, on Hatching, proposes a whole plan, which follows any change to the season or the date. Nothing moves until it's accepted. Accepting makes ordinary moves, and one undo takes them all back.

- An egg takes part if it has no outcome, isn't late, and is planned to be in an incubator for its whole window. A projected egg does too, until its expected day has passed. Every other egg keeps its plan, and its room in any nest.
- An egg with no outcome can be given a **mark** in Hatching, either *foster first* or *hand-rear*. A hand-rear egg takes no part, but can still be fostered by hand or swapped. A mark stays with its egg until the egg is deleted.
- A pair can take an egg if it suits it from the day that the window opens, with the other proposed eggs counted too.
- Foster-first eggs rank highest, then laid before projected, then by first due date, and then by the calendar's order. Going down the ranks, an egg is chosen if it and those chosen so far can all have nests, however they're shuffled.
- Going down again, each chosen egg gets the pair whose sitting ends soonest, of those that still leave nests for the rest. Ties go by the calendar's order.
- The keeper sets how many days before its window an egg should move, from 0 to 30. That's saved with the season, is 3 in a new one, and never changes who goes where.
- Moves are planned earliest window first, with ties in the calendar's order. Each is on the first day, from the one that was asked for, on which its pair suits the egg. It's never before today or the egg's laying, nor on or before the last day that its bar has under parents or fosters.
- The proposal shows each move, each left-over egg with the pairs that are ready but full, and the most chicks in the pens from today on, before and after. With no move to propose, it says why.

### Layings, hatches and failures

- A pair's eggs are entered in the order that they were laid. A laying may be entered for a future day, to plan ahead.
- A hatch or failure can't be entered for a day after today, or at over 150 days old. Nor can a hatch at less than half the shortest incubation.
- While an egg has a hatch or failure, its laying date can't be blanked, nor its clutch made too small for it. **It's still an egg**, in the outcome's form, takes the outcome back.
- Deleting a pair or its latest clutch drops those eggs with their outcomes, plans and marks, and the plans and marks of the clutches that were projected from them.
- A place can be deleted only when no egg's bar has a day there. If a hidden egg or a move that's out of sight was to go there, that egg stays where it was instead.

### Correcting a laying date

- A move that's dated today or earlier keeps its date. If the laying now falls on or after it, the egg starts in the place of the last such move. If the laying is made earlier, the days that it adds up to today are spent under the parents.
- A later move shifts with the laying, but never to before tomorrow. If two then fall on one day, the later one stands.
- A hatch or failure stays on its day, so the correction is refused if that would be before the laying, or over 150 days after it. If an old season holds a hatch that's after today, the moves up to that day keep their dates too.

### Names, dates and saving

- No two places can share a name, whatever its case, and nor can two breeding pairs. A place can't be named "Parents" or "Rearing pens", though one that already is may stay so.
- A season's laying and sitting dates have to be within a year of each other. That refusal names the earliest and the latest.
- If a laying date, a sitting date or "No clutch begins after" is entered or changed to more than 180 days from today, the first Save stores nothing, and asks if the date is right. A second Save with the same dates stores it. Any refusal comes before that question. A date that's left as it was, or is in an opened file, isn't asked about.
- A form that's left open can't be saved once another tab has changed what it shows.
- The last 200 changes can be undone, until the page is reloaded or another tab changes the season.

## What's proved, and what's only tested

The proofs cover the rules, and not the page. That the page gives the rules the right season, egg and day, and draws their answers, is only tested. A rule could also stop with an error and give no answer. That's ruled out only for working out a pair's clutches.

**Every egg has exactly one place.** It's proved that each egg is in its planned place on every day of its bar, that the bar and the window end where the rules say, and that its spells cover the bar with no gap or overlap. The counts are made from a list that has each laid and projected egg once. Moving an egg to one of the season's places never leaves it in a place that doesn't exist, and that's checked whenever a season is opened or a form is saved.

**Moving an egg never changes its age.** It's proved that the egg keeps its laying and due dates, and that no other egg changes, except in its pair's later projected clutches. Each kind of move changes just the days that it covers, in sight or out of it. If nothing was planned past the end of a bar, a move adds nothing there.

**Only fosters that suit are suggested.** It's proved that a pair is suggested exactly when it suits the egg. Once a suggestion is followed, that nest stays within its room, and the pair is sitting and ready whenever the egg may hatch. The reason that's given against a pair is proved true, but which of several is given is only tested.

**A swap overfills no nest that it puts an egg in.** That's proved, and so is that a swap is suggested exactly when the rules allow it. It makes its two moves, keeps both eggs' dates and earlier places, and changes no other plan, mark or record. The order of the swaps, and that each is listed once, are only tested.

**Accepting Match fosters causes no new problem.** It's proved that accepting makes the listed moves and no others, and changes no egg's dates or past. It causes no cold nest or early hatch, and no new or worse overflow. Only an egg that takes part is moved, from an incubator to a pair that's sitting and will be ready. That's by the day its window opens, and never before today or earlier than the keeper asked. The left-over eggs, the pairs that are ready for each, and the figure for the pens are proved right.

The search for the pairs isn't proved, so two rules are **checked on every call**: that no other matching would foster more eggs, and that each nest has room. The checks are proved, and if one failed, the page would stop with an error and propose nothing. That they pass is only tested. So are the ranks, which egg gets which pair, that each move is on its first possible day, and that a left-over egg's pairs are full.

**Removing a clutch projects the next.** It's proved that a clutch that's taken before it can hatch counts as removed. Whether and when the pair lays again follows the rules, and so do the dates of its projected eggs. No clutch is projected to begin while the pair has an egg to sit on, and hidden eggs aren't on the calendar. A pair's being finished changes no laid egg or plan, and another laid egg or a new season ends it.

**Every problem is listed.** It's proved that each day's counts are right, and that each overflow, cold nest, early hatch, overdue egg and missed laying is listed on just its days. Each overflow's peak is right. The order of the problems, that days in a row make one problem, and which eggs an overflow names are only tested.

**Records change only as they're asked to.** It's proved that entering a clutch or an outcome changes no other clutch's entries, and that marking an egg changes nothing else. A correction follows its rules, so it never loses or moves an outcome, nor changes where a laid egg hatched, or where it was on a past day that's still on its bar. An outcome at up to 150 days old is accepted, and a place is deleted, exactly when the rules allow. Deleting a clutch or a pair drops just what the rules say. That a good clutch can be entered or deleted, and the reason that a refusal gives, are only tested.

**The diary has every move.** It's also proved to be in order, to say nothing untrue, and to have each due or late egg under today. That it has each laying and hatch is only tested.

Everything else is only tested: the forms, the checks on names and dates, drags, keys, the rest of starting a new season, two tabs, undo, saving, and all that's drawn. Swaps, Match fosters and corrections are also compared with slow models on made-up seasons. After every event in a page test, the season has to be one that would open again.

## Limits

These can surprise a keeper who's planning:

- Any change to an egg's days under its parents can shift their projected clutches, even if it comes from a suggestion or a swap. Moves that shift with them, or with a corrected laying, can crowd another nest or incubator, and that's listed only afterwards.
- A swap's button doesn't warn of a full incubator, as an ordinary move's does. Like any move in a last spell, a swap can replace a move that's out of sight.
- A late egg holds no room in an incubator for tomorrow, so an overflow with it shows only on the day.
- Only the outcome's form refuses an impossible hatch. A season that holds one still opens, and correcting a laying date or the timings can leave a hatch that's too early.
- Deleting a place doesn't warn that it changes hidden eggs' plans. A hidden egg's old plan also applies when that egg is entered as laid, even to days that have passed.
- "No clutch begins after" isn't held to the limit of a year, so a wrong year that's confirmed can remove every projected clutch.

These are limits of the page itself:

- A one-day spell between two cuts may have no tip that the pointer can reach.
- The calendar's tips need the pointer. Only they show how many are in a foster nest, the exact dates of a count, and a chick's dates in the pens.
- A new season's form that's left open ignores another tab's timings.
- Names that differ only by a doubled space inside them count as different, though they look alike.
- Stet's pages are experimental, and this one has been tried only in Chromium, with touch emulated.
- Very large seasons are slow. Among 1,000 eggs, finding 500 swaps took half a second, and a proposal for 250 pairs took 1.7 seconds, as timed by hand.

## For the next programmer

`stet test` runs the tests, and needs Chromium. `stet prove` proves the claims.

The rules and their claims are in site/src/rules, the page's state is in site/src/state, and the other folders there draw it. Each file's first line says what it's for. In rules, begin with season.stet for what's saved, projection.stet for a pair's clutches, and suitability.stet for the brief's rule on fosters.

The page tests share driver.tests, and the rules' tests share rules/fixtures.tests. A spec function or a slow model may look like a copy of the code that it checks. Keep them apart, since a slip would otherwise change both.

The page uses Stet's starter look, icons, dialog, menus, tabs, toasts, tooltips, shortcuts, uploads' file button, extra/data_table and extra/undo. These parts were left:

- The calendar doesn't use extra/data_table, since its bars run across days and aren't cells. Nor do the proposal and the diary, which are sentences with nothing to sort.
- The proposal isn't a dialog, since marks are changed in the list below while it's open.
- extra/zoomable scales a whole picture, but the names and dates have to stay in place as the days scroll.
- extra/panes measures in pixels, but a cut snaps to days, and the side panel has one width.
- Nothing is put in order by hand, so extra/sortable isn't needed, and every list is short enough for a select in place of a combobox.
