# Reviews

## January 8, 2027, at b1977b9

The review found five bugs. Only the first makes the page give wrong advice.

I drove the built page in Chromium, by mouse, keyboard and an emulated finger. On 121 made-up seasons, I compared it with a separate model: the bars, projected clutches, overflows, suggestions, 227 swaps and their undoing, and 109 accepted proposals. They never differed. The model didn't check the ranks, or that a proposal is the largest.

These gave no trouble either: double clicks, refused forms, mistyped years, deleting what's selected, cut-off files, replacing a season and getting it back, odd names, five locales, and far-off time zones. With 600 eggs and 120 foster pairs, and with the longest timings, no step that I timed took 3 seconds.

Each case below starts from the example, on Mar 1, 2027.

### Bugs, worst first

**1. Correcting a laying date takes a hatched chick out of its foster nest, which is then suggested for another egg.**
- Input: In Hatching, give Willow 1b to Tule, which moves it on Mar 11. On Mar 12, enter that it hatched on Mar 11. Then, in Laying dates, correct its laying from Feb 10 to Feb 11.
- Right answer: The chick is still under Tule, or the keeper is told that it won't be. Tule holds one, and SPEC.md suggests a pair only if its nest has room. README.md and the form do say that moves shift with a corrected date, but not that a move can be lost, or that a chick can change where it hatched.
- What it did: The spell under Tule vanished with no message, and the egg had hatched in Incubator A. The pens counted the chick, and showed 4 of 3 for Mar 18–31. Tule was suggested for Sorrel 1a and 1b, and giving them Sorrel 1a listed no overflow.

**2. Choosing a spell's place with the arrow keys also changes the next spell.**
- Input: Select Willow 1a. Under Its spells, focus the first list (Parents, Feb 7–16), and press Down twice to reach Incubator B.
- Right answer: Incubator B for Feb 7–16, and still Incubator A for Feb 17–Mar 4, as when Incubator B is picked directly. The keeper changed one spell.
- What it did: It saved Incubator B for Feb 7–Mar 4, and the move on Feb 17 was gone. Pressing Up twice doesn't bring it back, but gives Parents for all those days.

**3. On a touch screen, dragging the cut at the start of a one-day spell moves the other cut.**
- Input: On a touch screen 390 pixels wide, select Willow 1b on Mar 6, and swap it at Sedge (the ticket's case 1). Put a finger on the middle of Willow 1a's Mar 5 cut, and drag it three days left. Then drag it three days right.
- Right answer: The first drag sends Willow 1a to Sedge on Mar 2. A drag changes only the cut that's under the finger.
- What it did: The first drag changed nothing. The second moved the Mar 6 cut to Mar 9 and saved that, which left both eggs in Sedge's nest for Mar 6–8.

**4. A one-day spell between two moves has no name and no tip.**
- Input: Make the same swap in a window 1024 or 1440 pixels wide, and point at Willow 1a's day under Sedge.
- Right answer: The tip "Sedge, Mar 5". The ticket says that a very short spell's name is left to its tip.
- What it did: No tip showed, and the pointer couldn't reach any part of that spell. At 1920 pixels the tip does show.

**5. A new season's form that's left open undoes another tab's timings.**
- Input: In one tab, open Season, Start a new season. In another, change the shortest incubation from 29 to 27. In the first, press Start the season.
- Right answer: It's refused. README.md says that a form that's left open can't be saved once another tab has changed what it shows.
- What it did: The season began with 29, with no warning.

### For the owner to decide

README.md names each of these gaps. I tried them, and each could hurt a keeper.

1. **Should a swap be suggested if it overfills a third nest?** Add Rush, who sit from Mar 1 through day 70. Put Willow 1b under its parents for Mar 7–8, Willow 2a under Rush from Mar 28, and Sorrel 1b under Rush for Mar 8–15. Swap Willow 1b at Sedge on Mar 6. Willow 2a is now expected 20 days sooner, so its move to Rush is on Mar 8, and Rush overflows for Mar 8–15. That's listed only afterwards. The ticket says that a swap changes no other egg's plan, which is true by age but not by date.
2. **Should a swap's button warn of a full incubator,** as an ordinary move's does? Put Willow 1b in Incubator B for Mar 4–6, and swap it on Mar 6. That incubator's overflow now lasts until Mar 11, and the button gave no hint.
3. **Should a swap keep a move that's out of sight?** Send Willow 1a to Incubator B on Mar 11, shorten the longest incubation to 31, and make case 1's swap. If Willow 1a turns out late, it no longer makes that move. The ticket says that its later moves stay.
4. **Should a late egg hold room for tomorrow?** On Mar 23, Incubator B is full with Sorrel's two late eggs, yet it "has room" for Juniper 2a on Mar 24. The overflow shows only on that day.
5. **Should a corrected laying date be refused if it leaves an impossible hatch?** Correct Juniper 1b's laying to Feb 19, and it has hatched at 9 days old.
6. **Should deleting a place warn of hidden eggs' plans?** Send Willow 2a to a new incubator, mark Willow as finished, delete the incubator, and take the mark off. Willow 2a now stays under its parents, and nothing said so.
