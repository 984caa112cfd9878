# Reviews

## January 8, 2027, at b1977b9

The review found five bugs. Only the first makes the page give wrong advice.

I drove the built page in Chromium, by mouse, keyboard and an emulated finger. On 121 made-up seasons, I compared it with a separate model: the bars, projected clutches, overflows, suggestions, 227 swaps and their undoing, and 109 accepted proposals. They never differed. The model didn't check the ranks, or that a proposal is the largest.

These gave no trouble either: double clicks, refused forms, mistyped years, deleting what's selected, cut-off files, replacing a season and getting it back, odd names, five locales, and far-off time zones. With 600 eggs and 120 foster pairs, and with the longest timings, no step that I timed took 3 seconds.

Each case below starts from the example, on Mar 1, 2027.

### Bugs, worst first

**1. Correcting a laying date takes a hatched chick out of its foster nest, which is then suggested for another egg.**
- Input: In Hatching, give Willow 1b to Tule, which moves it on Mar 11. On Mar 12, enter that it hatched on Mar 11. Then, in Laying dates, correct its laying from Feb 10 to Feb 11.
- Right answer: The chick is still under Tule, or the keeper is told that it won't be. Tule holds one, and SPEC.md suggests a pair only if its nest has room. README.md and the form do say that moves shift with a corrected date, but not that a move can be lost, or that a chick can change where it hatched.
- What it did: The spell under Tule vanished with no message, and the egg had hatched in Incubator A. The pens counted the chick, and showed 4 of 3 for Mar 18–31. Tule was suggested for Sorrel 1a and 1b, and giving them Sorrel 1a listed no overflow.

**2. Choosing a spell's place with the arrow keys also changes the next spell.**
- Input: Select Willow 1a. Under Its spells, focus the first list (Parents, Feb 7–16), and press Down twice to reach Incubator B.
- Right answer: Incubator B for Feb 7–16, and still Incubator A for Feb 17–Mar 4, as when Incubator B is picked directly. The keeper changed one spell.
- What it did: It saved Incubator B for Feb 7–Mar 4, and the move on Feb 17 was gone. Pressing Up twice doesn't bring it back, but gives Parents for all those days.

**3. On a touch screen, dragging the cut at the start of a one-day spell moves the other cut.**
- Input: On a touch screen 390 pixels wide, select Willow 1b on Mar 6, and swap it at Sedge (the ticket's case 1). Put a finger on the middle of Willow 1a's Mar 5 cut, and drag it three days left. Then drag it three days right.
- Right answer: The first drag sends Willow 1a to Sedge on Mar 2. A drag changes only the cut that's under the finger.
- What it did: The first drag changed nothing. The second moved the Mar 6 cut to Mar 9 and saved that, which left both eggs in Sedge's nest for Mar 6–8.

**4. A one-day spell between two moves has no name and no tip.**
- Input: Make the same swap in a window 1024 or 1440 pixels wide, and point at Willow 1a's day under Sedge.
- Right answer: The tip "Sedge, Mar 5". The ticket says that a very short spell's name is left to its tip.
- What it did: No tip showed, and the pointer couldn't reach any part of that spell. At 1920 pixels the tip does show.

**5. A new season's form that's left open undoes another tab's timings.**
- Input: In one tab, open Season, Start a new season. In another, change the shortest incubation from 29 to 27. In the first, press Start the season.
- Right answer: It's refused. README.md says that a form that's left open can't be saved once another tab has changed what it shows.
- What it did: The season began with 29, with no warning.

### For the owner to decide

README.md names each of these gaps. I tried them, and each could hurt a keeper.

1. **Should a swap be suggested if it overfills a third nest?** Add Rush, who sit from Mar 1 through day 70. Put Willow 1b under its parents for Mar 7–8, Willow 2a under Rush from Mar 28, and Sorrel 1b under Rush for Mar 8–15. Swap Willow 1b at Sedge on Mar 6. Willow 2a is now expected 20 days sooner, so its move to Rush is on Mar 8, and Rush overflows for Mar 8–15. That's listed only afterwards. The ticket says that a swap changes no other egg's plan, which is true by age but not by date.
2. **Should a swap's button warn of a full incubator,** as an ordinary move's does? Put Willow 1b in Incubator B for Mar 4–6, and swap it on Mar 6. That incubator's overflow now lasts until Mar 11, and the button gave no hint.
3. **Should a swap keep a move that's out of sight?** Send Willow 1a to Incubator B on Mar 11, shorten the longest incubation to 31, and make case 1's swap. If Willow 1a turns out late, it no longer makes that move. The ticket says that its later moves stay.
4. **Should a late egg hold room for tomorrow?** On Mar 23, Incubator B is full with Sorrel's two late eggs, yet it "has room" for Juniper 2a on Mar 24. The overflow shows only on that day.
5. **Should a corrected laying date be refused if it leaves an impossible hatch?** Correct Juniper 1b's laying to Feb 19, and it has hatched at 9 days old.
6. **Should deleting a place warn of hidden eggs' plans?** Send Willow 2a to a new incubator, mark Willow as finished, delete the incubator, and take the mark off. Willow 2a now stays under its parents, and nothing said so.

## January 8, 2027, second review, at 4cc4d47

This review looked where the one above didn't, and found two more bugs. The code hasn't changed between them, so the five above are still open.

I drove the built page in Chromium. On 400 made-up seasons, I compared Match fosters with a separate model that tries every matching, starting from the page's own bars. The ranks, pairs, days, left-over eggs and pens' peaks all agreed, and no larger matching existed. After each proposal was accepted, the diary and Hatching's planned places agreed too. About 3,000 random steps across two tabs, with days passing, gave no error and left neither tab out of date.

These gave no trouble either:
- **Saving:** full, blocked or damaged storage, a killed browser, Back to a page that another tab had changed, files from before marks, and 200 undos.
- **Forms:** half-typed and impossible dates, odd numbers, names that look alike, and the undo key in an open form.
- **Showing:** a diary of several printed pages, printing in dark mode, Hatching's sorting and paging, and small or sideways phones.

Each case below starts from the example, on Mar 1, 2027.

### Bugs, worst first

**1. A date that's typed with last year's year is accepted, and correct dates are then refused.**
- Input: Add a foster pair, Rush, who began sitting on Mar 1, 2026, a slip for 2027. Select Juniper 2b on Mar 16. Then, on Mar 3, select Willow 2a, press It's been laid, and save it as laid that day.
- Right answer: Rush's date is refused, as it is with 2025 or 2028. README.md says that the limit of a year "catches a mistyped year". With the right year, Rush is suggested for Juniper 2b.
- What it did: It saved Rush with no message, and the calendar showed March 2026, with no eggs in sight. Rush read as ready for "Mar 22 – Apr 6", yet didn't suit an egg that's due Mar 24–27, because it "stops sitting after Apr 6". Willow 2a's correct date was refused with "Is the year right?", and nothing pointed to Rush.
- A new pair's first egg, entered as laid on Mar 1, 2026, was accepted too. It read "laid Mar 1", and was listed as overdue for "Mar 30 – Apr 2".

**2. On a touch screen, a cut that's held by one finger jumps to another finger.**
- Input: On an emulated touch screen 820 or 1180 pixels wide, hold one finger still on Willow 1b's Feb 17 cut. Put a second on the same bar at Mar 1, and slide it three days right, as in a pinch to zoom. Lift both.
- Right answer: The cut stays on Feb 17, since the finger that holds it never moved. The same gesture beside the cut changes no plan.
- What it did: It moved the cut 15 days, to Mar 4, and saved that. Willow 1b was under its parents through Mar 3, and Willow's next clutch went from Mar 3 to Mar 18.

### For the owner to decide

README.md names the rule behind each of these. I tried them, and each could hurt a keeper.

1. **Should the keeper be told when a move that's still to be made slides into the past?** Correct Juniper 2a's laying from Feb 20 to Feb 18. Tomorrow's move to Incubator A is now on Feb 28, so it's gone from Next moves and the diary's coming days. The page has the egg in the incubator, though nobody has taken it from its parents.
2. **Should a hidden egg's old plan apply to days that have passed?** Remove Willow's projected clutch 2 to Incubator B on Mar 8, and mark Willow as finished. On Apr 20, enter a clutch that was found in their nest, laid on Apr 12 and 15. Both eggs are shown in Incubator B since Apr 17, and a third clutch is expected on May 1. The form didn't say that there was a plan.
3. **Should the limit of a year cover "No clutch begins after"?** Set it to May 31, 2026, a slip for 2027. It's saved, and all six projected eggs go. Willow's panel says only that the nest is emptied too late in the season.
