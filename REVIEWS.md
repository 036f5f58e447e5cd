# Reviews

## 9 January 2027, after handovers (ebe9643)
I read the server and the page, and ran scenes in the simulated browser and in Chromium: out-of-date screens, handovers back and across a deal, odd figures and names, and dates in the year 9999. On the built server I tried a visitor, a former manager, 40 races of four acceptances against two handovers, a kill and restart, a fill with 744 long deals, and 6,045 closed offers. No site was overbooked, no unapproved soil was agreed, and nothing was lost in the restart. With the 744 deals, no call that I timed took over 1.2 s.

Unless it says otherwise, each case starts as those in TICKET.md do.

### Bugs, worst first
**1. An offer can be made for a soil class and a location that its sender never saw.**
- Input: Park is approved for clay and made ground. Dee posts a dig, Pit, of clay at Pit Lane. Cy opens Pit → Park, which says "Clay", enters 5 a day and presses "Send offer". His request is 5 s late (`:late_request(5s)`), and meanwhile Dee edits Pit to made ground at "Old gasworks". Dee then accepts. The same offer is made if Cy's tab is offline during her edit, and he sends it five minutes later as the signal comes back.
- Right: the offer is refused and Cy is asked to look again, as he is when only the room has changed. He offered to take clay, and rule 6 in NOTES.md is there so that a deal can't be moved to other ground or other soil.
- Seen: the offer is saved without a warning, and Park has an agreed deal for 50 loads of made ground from the gasworks.

**2. A message that's sent to the old manager can be given to the new one.**
- Input: Bo opens his deal, which says "From ann to bo". He writes "Ann, just for you: 3 a load" and presses "Send message" while he has no signal. Five seconds later Eve hands Basin to Dee, and five seconds after that his signal comes back. A request that's 5 s late does the same.
- Right: Dee can't read it, unless Bo is told of the handover and sends it again. The screen promised him "Nobody else is shown what you write, even if they take over one of the sites", and rule 9 says the same.
- Seen: Dee reads the whole message, and Bo gets no warning.

**3. A consultant can't get to some stranded sites to hand them over.**
- Input: Cy takes Park off the board, and is then disabled. Or he is disabled, and it's now 26 March, Park's last day. Park has had no offers. Eve wants to hand it to Dee.
- Right: she can find it. The ticket says that a handover "also works for a site that's off the board or over, or whose manager is disabled", and posting it again loses its approval.
- Seen: Park isn't on her Overview, Board, Matches, Deals, Trucks, Approvals or People. Its screen has the button, but she can only get there if she already has its address, with its 32-character id.

**4. A deal that was called off takes its dates and its daily figure from loads that no longer count.**
- Input: on 9 March, Ann and Bo change 12 March to 12 loads, and Ann calls the deal off. They then record 0 for 8 and 9 March.
- Right: Mar 8 – Mar 9 at up to 10 a day after the call-off, and no dates after the zeros. NOTES.md says that a deal's dates are its first and last days that have loads, and that one with no loads has none.
- Seen: the list first has "Mar 8 – Mar 12, Up to 12 a day" beside 20 loads, and then "Mar 10 – Mar 12, Up to 12 a day" beside 0. The totals are right.

### For the owner to decide
I saw each of these. NOTES.md or README.md allows them, but they could hurt someone.
- **A person can accept their own offer or change.** Ann offers Park 20 loads, and proposes 0 for 9 March on her deal with Levee. Eve hands Basin to Dee, and then Park and Levee to Ann. Ann accepts both, and Dee's site is bound without Dee having done anything. The screen says "dee offers", above "You offered".
- **A promoted manager can take a site from the other side of their own deal.** They're barred from reviews, but can invite a second address of their own as a manager, and hand the other site to it.
- **Withdrawn offers can lock a manager out for good.** With 6,045 two-year offers to Bo's fill, which one manager could make in 31 days, all of Bo's screens fail for memory. So do a consultant's home screen, Deals, Trucks and the screen of every site, even an unrelated one, so there's no button for a hold or a handover. Handing the fill over by a direct call locks out its new manager. At 5,070 they all work.
- **A fill takes no more offers after 750 deals,** and NOTES.md counts finished ones. Three one-day deals each working day would get there in a year.
- **A closed day opens again without a word.** Cy closes 26 March, moves Park's last day to the 25th, and moves it back. The 26th then takes 12 loads.
- **Mail that's waiting at a handover goes to the old manager.** With the relay down, Bo makes Basin an offer and Eve hands Basin to Dee. Ann later gets "You have an offer", for a deal that she can't open. Dee only gets the handover's mail.

## 9 January 2027, a second look (dc2fd4f)
I looked where the review above didn't: invitations and roles, the tables' search boxes, the Trucks download, forms that are open while things change, a tab that's left open overnight, a long mail outage, and how many *agreed* deals the screens bear. I also made 12 random walks of up to 120 steps in Chromium, and looked at long names on a phone. The bugs are numbered on from those above, which I didn't try again.

These held:
- Formulas in site names are escaped in the download. Odd figures in a change, and a second invitation to a member's address in other capitals, are refused.
- Of two admins who disable each other at once, one is left. A disabled admin stays so after a restart.
- A site that's posted with its replies lost, across a restart, is saved once. The server won't start on a store that's cut short, and a second server waits for one that's in use.
- An approval can be withdrawn in 0.7 s from a fill that deals with 24 digs, each of which has 100 two-year deals. A consultant's Matches opens in Chromium in 2.4 s with 90,000 matches.

Unless it says otherwise, each case starts as those in TICKET.md do.

### Bugs, worst first
**5. At 1,500 agreed deals the home screen fails for everyone, though README.md says that 5,000 work.**
- Input: on the built server with an empty store, 15 pairs of managers each post a dig and a fill that work every day for two years, at 999 loads a day and 100,000 in all. Each pair agrees 100 deals of 1 a day for the two years, and changes none. That's 30 sites, and it fits in one day's allowances. 150 pairs of sites with 10 deals each do the same.
- Right: every screen works. README.md's table gives 5,000 offers and deals of that length, and 4,000 sites. Even at 6,000 deals, it has only some of a consultant's screens fail, and those of a manager who has that many.
- Seen: the home screen works at 1,400. At 1,500, a manager with no sites or deals gets "Something went wrong." for the home screen, Matches and a site's screen. The server's reply is 507, for memory. At 2,900 the Board fails too, and so does every screen that I tried as a consultant, including People. So README.md's advice, to disable people there and hold their sites, can't be followed on the page.

**6. A manager's "Put back on the board" can lift a consultant's hold.**
- Input: Bo is made a consultant, and still manages Levee. He takes it off the board, and Eve holds it. He presses "Put back on the board". His request is 5 s late (`:late_request(5s)`), or his tab is briefly offline, and meanwhile Eve hands Levee to Dee.
- Right: it's refused, and the hold stands. He asked, as its manager, to undo his own take-down. Rule 14 says that nothing a manager does lifts a hold, and he never pressed "Lift the hold".
- Seen: the hold is gone, with no warning to anyone, and his take-down stays. Levee leaves Eve's list of held sites. Dee undoes the take-down, and Levee is matched again.

**7. Searching for a soil class by its name finds nothing, for three of the six.**
- Input: Dee posts a dig of river silt, Eve approves that for Park, and Dee makes Park an offer. Eve types "River silt" in the search box on Matches or Deals. Approvals is the same for a fill that asks for it, and so are "Crushed rock", "Sand and gravel" and "gravel" for their classes.
- Right: the rows that show those words, as on the Board. Matches and Deals have no filter for soil, so this is how a consultant would look for a class before withdrawing it.
- Seen: no rows, as if there were no such matches or deals. "silt" alone finds them.

**8. A deal with no loads is shown as stopped, and mailed about, after its dates are over.**
- Input: on 1 March, Ann and Bo change all five days of their deal to 0. On 29 March, when both sites are over, Eve withdraws clay from Levee.
- Right: it's still listed as "No loads", as NOTES.md says, and nobody is mailed. That mail is for a deal that loses its approval before its last day has passed, or with a change open.
- Seen: Ann's list has it as "Stopped", and she's mailed that no more of its soil may be moved.

**9. A site's edit form can be left so that it can't be saved.**
- Input: Dee posts a fill at Pit Lane, opens Edit, and types a new location and a new total. Eve reviews the fill. Dee presses Save.
- Right: the location is refused, by rule 6, and she can put it back and save the total.
- Seen: the location's field is locked with her new text in it, above "The location and soil class are fixed". Save is refused because of that text, so she has to give up the form and all her other edits.

**10. A review dialog opens again by itself.**
- Input: Eve opens Park's review on Approvals, and types a condition. Cy takes Park off the board, which closes her dialog. He then puts it back, while she's still on Approvals.
- Right: the dialog stays closed until she asks for it.
- Seen: it opens again over her screen, without her condition in it.

### For the owner to decide
I saw each of these. NOTES.md and README.md allow them or don't say, but they could hurt someone.
- **A fill can grow a hundredfold and never be reviewed again.** Cy raises Park from 50 loads to 5,000, agrees all 5,000, and takes it off the board, as anyone might once it's full. It then leaves Approvals and the count of reviews. Its own screen has no mark, and says "Reviewed by eve" under the 5,000, while the deal stands.
- **Nobody is told of new conditions.** Eve adds "No tipping until the lab result is in" to Levee's review. Neither Ann nor Bo is mailed, and Bo's home screen and Trucks show nothing of it.
- **An admin who has been disabled can get back in.** They invite a second address of their own as an admin. The link still works after they're disabled, and the new account can disable the admin who removed them. People lists the invitation, but not who sent it.
- **Mail is dropped after about three days without the relay.** After an outage of 80 hours, neither manager gets "An approval was withdrawn". After one of 48 hours, both do. README.md doesn't give this limit.
- **A day that was slowed down stays open when its weekday is dropped.** Cy limits Friday 19 March to 6, and later edits Park to Monday to Thursday at 4 a day. Its screen says "Mon–Thu", and 6 loads can still be agreed for that Friday.
- **A deal that was called off doesn't show that its approval has gone.** Ann calls hers off on 9 March, and Eve withdraws clay that day. The mail and Trucks warn about that day's 10 loads, but the deal's screen, which the mail links to, doesn't.
- **A half-written change is lost without a word.** The days that were entered with "Add another day" are gone after a reload, or after a look at one of the sites and Back.
