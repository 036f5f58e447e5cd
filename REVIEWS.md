# Reviews

## 9 January 2027, after handovers (ebe9643)
I read the server and the page, and ran scenes in the simulated browser and in Chromium: out-of-date screens, handovers back and across a deal, odd figures and names, and dates in the year 9999. On the built server I tried a visitor, a former manager, 40 races of four acceptances against two handovers, a kill and restart, a fill with 744 long deals, and 6,045 closed offers. No site was overbooked, no unapproved soil was agreed, and nothing was lost in the restart. With the 744 deals, no call that I timed took over 1.2 s.

Unless it says otherwise, each case starts as those in TICKET.md do.

### Bugs, worst first
**1. An offer can be made for a soil class and a location that its sender never saw.**
- Input: Park is approved for clay and made ground. Dee posts a dig, Pit, of clay at Pit Lane. Cy opens Pit → Park, which says "Clay", enters 5 a day and presses "Send offer". His request is 5 s late (`:late_request(5s)`), and meanwhile Dee edits Pit to made ground at "Old gasworks". Dee then accepts. The same offer is made if Cy's tab is offline during her edit, and he sends it five minutes later as the signal comes back.
- Right: the offer is refused and Cy is asked to look again, as he is when only the room has changed. He offered to take clay, and rule 6 in NOTES.md is there so that a deal can't be moved to other ground or other soil.
- Seen: the offer is saved without a warning, and Park has an agreed deal for 50 loads of made ground from the gasworks.

**2. A message that's sent to the old manager can be given to the new one.**
- Input: Bo opens his deal, which says "From ann to bo". He writes "Ann, just for you: 3 a load" and presses "Send message" while he has no signal. Five seconds later Eve hands Basin to Dee, and five seconds after that his signal comes back. A request that's 5 s late does the same.
- Right: Dee can't read it, unless Bo is told of the handover and sends it again. The screen promised him "Nobody else is shown what you write, even if they take over one of the sites", and rule 9 says the same.
- Seen: Dee reads the whole message, and Bo gets no warning.

**3. A consultant can't get to some stranded sites to hand them over.**
- Input: Cy takes Park off the board, and is then disabled. Or he is disabled, and it's now 26 March, Park's last day. Park has had no offers. Eve wants to hand it to Dee.
- Right: she can find it. The ticket says that a handover "also works for a site that's off the board or over, or whose manager is disabled", and posting it again loses its approval.
- Seen: Park isn't on her Overview, Board, Matches, Deals, Trucks, Approvals or People. Its screen has the button, but she can only get there if she already has its address, with its 32-character id.

**4. A deal that was called off takes its dates and its daily figure from loads that no longer count.**
- Input: on 9 March, Ann and Bo change 12 March to 12 loads, and Ann calls the deal off. They then record 0 for 8 and 9 March.
- Right: Mar 8 – Mar 9 at up to 10 a day after the call-off, and no dates after the zeros. NOTES.md says that a deal's dates are its first and last days that have loads, and that one with no loads has none.
- Seen: the list first has "Mar 8 – Mar 12, Up to 12 a day" beside 20 loads, and then "Mar 10 – Mar 12, Up to 12 a day" beside 0. The totals are right.

### For the owner to decide
I saw each of these. NOTES.md or README.md allows them, but they could hurt someone.
- **A person can accept their own offer or change.** Ann offers Park 20 loads, and proposes 0 for 9 March on her deal with Levee. Eve hands Basin to Dee, and then Park and Levee to Ann. Ann accepts both, and Dee's site is bound without Dee having done anything. The screen says "dee offers", above "You offered".
- **A promoted manager can take a site from the other side of their own deal.** They're barred from reviews, but can invite a second address of their own as a manager, and hand the other site to it.
- **Withdrawn offers can lock a manager out for good.** With 6,045 two-year offers to Bo's fill, which one manager could make in 31 days, all of Bo's screens fail for memory. So do a consultant's home screen, Deals, Trucks and the screen of every site, even an unrelated one, so there's no button for a hold or a handover. Handing the fill over by a direct call locks out its new manager. At 5,070 they all work.
- **A fill takes no more offers after 750 deals,** and NOTES.md counts finished ones. Three one-day deals each working day would get there in a year.
- **A closed day opens again without a word.** Cy closes 26 March, moves Park's last day to the 25th, and moves it back. The 26th then takes 12 loads.
- **Mail that's waiting at a handover goes to the old manager.** With the relay down, Bo makes Basin an offer and Eve hands Basin to Dee. Ann later gets "You have an offer", for a deal that she can't open. Dee only gets the handover's mail.
