# Notes

A **dig** is a site with soil to remove ("dirt available"), and a **fill** is a site that needs some ("dirt wanted").

## Open questions
- **Should a fill be matched with every approved class, or only the one that its manager asked for?** For now it's every approved class. The one that was asked for is listed first, and the manager can decline the rest.
- **What should happen to agreed loads when an approval is withdrawn?** For now they stop from tomorrow, and open offers are closed. Today's loads stay counted, since trucks may be on the road.
- **May one person agree a deal between two of their own sites?** The brief says that "the other" manager accepts, so for now they can't.
- **May a manager who is made a consultant do reviews once their own sites are over?** For now they need a new account, since a site that's over can be given new dates.
- **Should a settled day stay settled if the server's clock or time zone is set back?** For now it doesn't, so a deal that's called off then frees loads that have already moved, and they can be agreed again. The alternative is never to go back a day, but then a clock that once ran fast would close days that are still to come.
- **Should a fill need a new review if its total or its dates grow?** For now it doesn't, so a site that was approved at 80 loads in March keeps that approval at 100,000 loads over two years.
- **May a manager put back a site that a consultant took off the board?** For now they may, unless they've been disabled. The alternative is that only a consultant can.
- **Should anyone be able to join?** For now they can, and the daily allowance only slows a flood. About 6,000 two-year sites or offers break the screens that list them, which takes 30 accounts a day, or one account a month. A consultant can take sites off the board one at a time, but nothing removes offers. The alternative is invitations only, in share/joining.stet.
- **Which soil classes does the consultancy use?** The brief names none. For now there are six: topsoil, clay, sand and gravel, river silt, crushed rock and made ground.

## Rules that always hold
1. A site never has more loads agreed for a day than it can handle that day, or more in all than its total. That holds when two deals are accepted together, and when a manager edits the site.
2. Loads are only agreed for days on which both sites work.
3. A fill is only matched with, offered or promised soil of a class that a consultant has approved for it. A new fill has none.
4. Only a consultant who manages no site changes an approval.
5. Only a site's manager changes what it says. A site never changes its manager, or turns from a dig into a fill.
6. A site's location and soil class are fixed once it has been reviewed or has had an offer, so that an approval or a deal can't be moved to other ground or other soil.
7. A deal is only agreed when one site's manager accepts the other's latest offer, exactly as it was made.
8. An agreed deal counts against both of its sites alike, and nothing else counts against a site.
9. What two managers write to each other is only shown to those two, and is never edited or removed.
10. Today and earlier days are settled. Loads are only offered, agreed or released from tomorrow on, and the day turns at midnight in the server's time zone.
11. No offer is made or accepted while either site is off the board.
12. A deal only lapses or stops when its soil is no longer approved.

## Who may see and do what
| | Sees | Does |
|-|-|-|
| A visitor | The sign-in form | Joins, as a site manager |
| A site manager | Every site, with its approval and the room that it has left, and their own deals | Posts and edits their own sites. Proposes, counters, accepts, declines, withdraws and calls off their own deals |
| A consultant | The same, and every deal's loads, but not what its managers wrote | Approves classes, takes any site off the board, and invites or disables managers. Can't post a site |
| An admin | What a consultant sees | What a consultant does, and gives out roles |

## Other rules
- A site's working dates span at most two years. It handles 1 to 999 loads a day, and has 1 to 100,000 in all.
- A manager can give any one day its own limit, such as 0 for a holiday. Changing the usual limit leaves those days alone, and the settled days that had loads. Giving a working day the usual limit has it follow that limit again.
- An offer is "up to so many loads a day" between two dates. It takes the earliest shared days first, puts fewer on a day that has less room, and ends when either site's total runs out.
- An offer holds no room. If another deal takes that room, or its first day comes, it can't be accepted, though it can still be countered.
- Two sites have at most one open offer at a time, but may have several agreed deals. A fill has at most 750 open offers and agreed deals, counting those that have finished.
- Either manager can call off an agreed deal, with a reason. That releases its loads from tomorrow on.
- A manager is mailed at each of the other manager's moves or messages, and when a deal loses its approval. The mail never quotes what was written.
- Each person can add 200 sites, offers and messages a day, counted together. Accepting, declining, withdrawing and calling off aren't counted.
- A site that's off the board gets no matches. Its agreed deals stand, and its open offers can still be declined or withdrawn.
- Disabling a manager leaves their sites and deals as they are. A consultant can take the sites off the board, and the other managers can call off the deals.
