# Notes

A **dig** is a site with soil to remove ("dirt available"), and a **fill** is a site that needs some ("dirt wanted"). A **change** is a set of new figures for some of an agreed deal's days.

## Open questions
- **May a site's dates be moved off a day that was recorded as 0?** For now they may, as when a rained-off start is put back. The site then no longer works on that day, so the figure can't go back up unless its dates are moved back.

The owner has decided that these stay as they were built:
- A fill is matched with every approved class. The one that its manager asked for is listed first.
- A withdrawn approval stops agreed loads from tomorrow, and closes open offers. Today's loads stay counted, since trucks may be on the road.
- Nobody deals with themselves, so there's no deal between two of one manager's sites.
- A manager who is made a consultant needs a new account to do reviews, even once their own sites are over.
- A clock or a time zone that's set back opens a settled day again, as README.md warns.
- There are six soil classes: topsoil, clay, sand and gravel, river silt, crushed rock and made ground.

## Rules that always hold
1. A site never has more loads agreed for a day than it can handle that day, or more in all than its total. That holds when two deals or changes are accepted together, and when a manager edits the site.
2. Loads are only agreed for days on which both sites work.
3. A fill is only matched with, offered or promised soil of a class that a consultant has approved for it. A new fill has none.
4. Only a consultant who manages no site changes an approval.
5. Only a site's manager changes what it says. A site never changes its manager, or turns from a dig into a fill.
6. A site's location and soil class are fixed once it has been reviewed or has had an offer, so that an approval or a deal can't be moved to other ground or other soil.
7. A deal is only agreed when one site's manager accepts the other's latest offer, exactly as it was made.
8. An agreed deal counts against both of its sites alike, and nothing else counts against a site.
9. What two managers write to each other is only shown to those two, and is never edited or removed.
10. Today and earlier days are settled. Loads are only offered, agreed or released from tomorrow on, and the day turns at midnight in the server's time zone. The one exception is a change that records what really moved.
11. No offer is made or accepted while either site is off the board, and nor is a change that raises a day still to come.
12. A deal only lapses or stops when its soil is no longer approved.
13. Nobody gets an account without an invitation, apart from the admin in the server's settings.
14. Nothing that a site's manager does lifts a consultant's hold on it.
15. A fill on the board that has outgrown its review is always shown as waiting for one.
16. Apart from a call-off or a withdrawn approval, an agreed deal's loads only change when one manager accepts the other's latest change, exactly as it was made.
17. A day that has come never counts more loads than were agreed for it when it began.

## Who may see and do what
| | Sees | Does |
|-|-|-|
| A visitor | The sign-in form, which says to ask for an invitation | Chooses a password by a mailed link, if they've been invited or have an account |
| A site manager | Every site, with its approval and the room that it has left, and their own deals | Posts and edits their own sites, and takes them off the board. Proposes, counters, accepts, declines, withdraws, changes and calls off their own deals |
| A consultant | The same, and every deal's loads and open change, but not what its managers wrote. Their home screen lists every held site, even one whose dates are over | Approves classes, holds other people's sites off the board or lifts a hold, and invites or disables managers. Can't post a site |
| An admin | What a consultant sees | What a consultant does, and gives out roles |

## Other rules
- A site's working dates span at most two years. It handles 1 to 999 loads a day, and has 1 to 100,000 in all.
- A manager can give any one day its own limit, such as 0 for a holiday. Changing the usual limit leaves those days alone, and the settled days that had loads, even if those have since been recorded as 0. Giving a working day the usual limit has it follow that limit again.
- An offer is "up to so many loads a day" between two dates. It takes the earliest shared days first, puts fewer on a day that has less room, and ends when either site's total runs out.
- An offer holds no room. If another deal takes that room, or its first day comes, it can't be accepted, though it can still be countered.
- Two sites have at most one open offer at a time, but may have several agreed deals. A fill has at most 750 open offers and agreed deals, counting those that have finished.
- Either manager can call off an agreed deal, with a reason. That releases its loads from tomorrow on.
- A manager is mailed at each of the other manager's moves or messages, and when an offer or a deal loses its approval before its last day has passed, or with a change open. A counter is announced as an offer, or as a change if it answers one. The mail never quotes what was written, and a disabled person gets none.
- Each person can add 200 sites, offers and messages a day, counted together. Proposing, replacing or countering a change counts as an offer. Accepting, declining, withdrawing and calling off aren't counted.
- A site can be off the board for two reasons, and its screen says which are in force. Its manager has taken it off, which only they can undo, or a consultant has put a hold on it, which any consultant can lift. Either can be made or undone while the other is in force. On a site that they manage, a consultant counts only as its manager.
- A hold is on one site, and doesn't stop its manager from posting another.
- A site that was taken off the board before there were holds counts as taken off by its manager.
- A site that's off the board gets no matches. Its agreed deals stand, and its open offers can still be declined or withdrawn.
- Disabling a manager leaves their sites and deals as they are. A consultant can hold the sites, and the other managers can call off the deals.
- A fill on the board waits for review again while its total is higher, or its last day later, than at its latest review. It's marked "Grown since its review", with both sets of figures, and its approval, matches and deals stand meanwhile. Saving a review clears the mark, even if nothing in it has changed. A fill that's off the board neither waits nor is marked until it's back.
- A review that was saved before reviews had figures makes its fill wait once more, without the mark.

## Changing a deal
- Either manager can give new figures to any days, including ones that the deal didn't have, or one figure to each day between two dates on which both sites work. Days whose figure stays the same are no part of the change, and one that alters nothing is refused.
- A day from tomorrow on can go up or down. Today or an earlier day can go down, or back up as far as what was agreed for it when it began. One that's below that shows both figures, as in "6 of 10".
- The changed deal has to fit both sites' daily limits and totals, in place of its present loads. What doesn't fit is refused, with the day or the total named, and is never trimmed.
- A deal has at most one open change, whether or not its sites have an open offer. The other manager accepts, counters or declines it, and its proposer can replace or withdraw it. A counter or a replacement takes the place of the whole change.
- An open change holds no room. It can't be accepted if it no longer fits, or if one of its days was still to come when it was proposed and has now come, though it can still be countered.
- An open change waits for the other manager on the home screen and in the Deals count. The deal shows its own status beside the change's.
- A deal's dates are its first and last days that have loads. It can be changed after its last day. One that's left with no loads is listed as "No loads", without dates, and can be changed again.
- Calling off a deal closes its open change. So does withdrawing its approval, even if the deal had already ended. Once a deal has ended, only its days up to the day that it ended can be changed, even if its soil is approved again.
