# Notes

No question about the spec is open. README.md explains the words that are used here, such as *dig*, *fill*, *change* and *handover*.

## Rules that always hold
src/state.stet and src/rules.stet have their checks under these numbers.

1. **No overbooking.** A site never has more loads agreed for a day than it can handle that day, which is none on a day that it doesn't work, or more in all than its total. An agreed deal counts against both of its sites alike, and nothing else counts against a site. That holds when two deals or changes are accepted together, and when a manager edits the site.
2. **Approved soil.** A fill is only matched with, offered or promised soil of a class that a consultant has approved for it. A new fill has none.
3. **Handovers.** A site only changes its manager when a consultant who doesn't manage it hands it over. That changes no agreed loads, limit, approval, hold or take-down.
4. **Two managers.** No open offer, and no deal that was ever agreed, is between two of one manager's sites. That includes a deal that has finished or was called off.
5. **A manager's own site.** Only a site's manager changes what it says, and nothing that they do lifts a consultant's hold on it. A site never turns from a dig into a fill.
6. **Fixed ground.** A site's location and soil class are fixed once it has been reviewed or has had an offer, so that an approval or a deal can't be moved to other ground or other soil.
7. **Independent reviews.** Only a consultant who has never managed a site changes an approval. So a manager who is made a consultant needs a new account to do reviews, even once their sites are over or have been handed over.
8. **A fill that grows.** A fill waits for another review while its total is higher, or its last day later, than at its latest one, so long as it's on the board or has agreed loads from tomorrow on.
9. **Consent.** A deal is only agreed when one site's manager accepts the other's latest offer, exactly as it was made. Apart from a call-off or a withdrawn approval, its loads only change when a change is accepted in the same way. The person who made an offer or a change never accepts it.
10. **Off the board.** No offer is made or accepted while either site is off the board, and nor is a change that raises a day still to come.
11. **Stopping.** A deal only lapses or stops when its soil is no longer approved.
12. **Settled days.** Today and earlier days are settled, and the day turns at midnight in the server's time zone. Loads are only offered, agreed or released from tomorrow on. The one exception is a change that records what really moved, and even then a day never counts more loads than were agreed for it when it began.
13. **Private words.** What two managers write to each other is only shown to those two, even after a handover, and is never edited or removed.
14. **Late requests.** A request that arrives late does what its sender's screen showed, or is refused. It isn't refused just because midnight passed on its way, so a call-off or a withdrawn approval that's sent on the 7th and arrives on the 8th leaves the 8th's loads counted.
15. **Invitations.** Nobody gets an account without an invitation, apart from the admin in the server's settings.

## Who may see and do what
| | Sees | Does |
|-|-|-|
| A visitor | The sign-in form, which says to ask for an invitation | Chooses a password by a mailed link, if they've been invited or have an account |
| A site manager | Every site, with its approval and the room that it has left, and their own deals | Posts and edits their own sites, and takes them off the board. Proposes, counters, accepts, declines, withdraws, changes and calls off their own deals |
| A consultant | The same, and every deal's loads and open change, but not what its managers wrote. Their home screen lists every held site, even one whose dates are over | Approves classes, holds other people's sites off the board or lifts a hold, hands other people's sites over, and invites or disables managers. Can't post a site |
| An admin | What a consultant sees | What a consultant does. Also gives out roles, invites consultants and admins, and can demote or disable any other admin |

- Each person can add 200 sites, offers and messages a day, counted together. Proposing, replacing or countering a change counts as an offer. Accepting, declining, withdrawing, calling off and handing over aren't counted.
- Disabling a manager leaves their sites and deals as they are. A consultant can hold the sites or hand them over, and the other managers can call off the deals.

## Sites
- There are six soil classes: topsoil, clay, sand and gravel, river silt, crushed rock and made ground.
- A site's working dates span at most two years. It handles 1 to 999 loads a day, and has 1 to 100,000 in all.
- A manager can give any one day its own limit, such as 0 for a holiday. Changing the usual limit leaves those days alone, and the settled days that had loads, even if those have since been recorded as 0. Giving a working day the usual limit has it follow that limit again.
- A site's dates may be moved off a day that was recorded as 0. That figure then can't go back up unless they're moved back.
- A site's screen says whether its manager has taken it off the board, a consultant holds it, or both. Either can be made or undone while the other is in force, and any consultant can lift a hold. On a site that they manage, a consultant counts only as its manager.
- While a site is off the board, its agreed deals stand, and its open offers can still be declined or withdrawn.
- A hold is on one site, and doesn't stop its manager from posting another.
- A site that was taken off the board before there were holds counts as taken off by its manager.
- A soil class's name, or a word of it, finds the rows that show it on the Board, Matches, Deals and Approvals. On Approvals, that's a class that the fill asks for or may take.

## Reviews
- A fill is matched with every approved class. The one that its manager asked for is listed first.
- A fill that waits by rule 8 is marked "Grown since its review", with both sets of figures. Its approval, matches and deals stand meanwhile. Saving a review clears the mark, even if nothing in it has changed.
- A review that was saved before reviews had figures makes its fill wait once more, without the mark.
- A fill that waits is listed on Approvals, counted and marked alike whether it's on the board or off it. One that's off the board with no loads from tomorrow on neither waits nor is marked until it's back.

## Offers and deals
- An offer is "up to so many loads a day" between two dates, and ends early if either site's total runs out.
- An open offer or change holds no room. It can't be accepted if it no longer fits, or if one of its days was still to come when it was made and has now come. It can still be countered.
- Two sites may have several agreed deals. A fill has at most 750 open offers and agreed deals, counting those that have finished.
- Either manager can call off an agreed deal, with a reason.
- A manager is mailed at each of the other manager's moves or messages, and when an offer or a deal loses its approval before its last day has passed, or with a change open. A counter is announced as an offer, or as a change if it answers one. The mail never quotes what was written.

## Changing a deal
- Either manager can give new figures to any days, including ones that the deal didn't have, or one figure to each day between two dates on which both sites work. A change that alters nothing is refused.
- A day from tomorrow on can go up or down. Today or an earlier day can go down, or back up as far as rule 12 allows. One that's below what it began with shows both figures, as in "6 of 10".
- A change that doesn't fit is refused, with the day or the total named, and is never trimmed.
- A deal has at most one open change, whether or not its sites have an open offer. The other manager accepts, counters or declines it, and its proposer can replace or withdraw it. A counter or a replacement takes the place of the whole change.
- An open change waits for the other manager on the home screen and in the Deals count. The deal shows its own status beside the change's.
- A deal's dates are its first and last days that have loads. It can be changed after its last day. One that's left with no loads is listed as "No loads", without dates, and can be changed again.
- Withdrawing a deal's approval closes its open change even if the deal had already ended. Approving the soil again doesn't let its later days be changed.

## Requests that arrive late
A refusal here saves nothing, mails nobody and uses no allowance. What was typed stays, and can be sent again.
- An offer is refused if the dig's soil class or location isn't what its sender's screen had, and they're asked to look again. The form for an offer shows both. A new name or new notes refuse nothing.
- A message, or a call-off with its reason, is refused if the other site's manager isn't the one that the sender's screen named. They're told who has the site now.
- A move is made for the site that its sender had on their screen. It's refused if they've since been given the other site in its place.
- An offer, a change or an answer to one belongs to a site, so it still goes through if only the other site has changed hands.

## Handing a site over
- A consultant does it on the site's screen, even for a site that's off the board or over, or whose manager is disabled. It can be handed on again, or back.
- An offer that was declined or withdrawn, or has lapsed, doesn't keep its other manager from taking the site. A refusal says why, and asks the consultant to look again if the site has changed hands.
- The new manager takes over the site's take-down and its deals. An open offer or change belongs to the site that made it, so it becomes theirs to withdraw, or to answer. The old manager no longer sees those deals.
- If the maker of an open offer or change is given the site that has to answer it, their screen says why they can't accept it. It still waits for their answer, and they can counter or decline it. Any other manager who is given that site can accept it. Someone who replaces or counters it becomes its maker, even if the terms are the same.
- A thread shows all of a deal's moves to its present managers, under the names of those who made them. A later manager sees that there was a message, or a reason for a call-off, and whoever can read it is told if the other manager can't.
- The new manager is mailed, and so is the old one. Each mail names the site and links to it. Mail about an earlier move still goes to whoever managed the site at that move.
