# Dirt Wanted, Dirt Available

This is a floodplain consultancy's soil exchange, a web app that's written in Stet. It pairs a site that has earth to remove, called a *dig*, with one that needs some, called a *fill*. Managers post their sites, and a consultant marks which soil classes each fill may take. The app works out how many truckloads any two sites could exchange on the days that they share. One manager offers a daily amount, and the other accepts it or counters.

Once a *deal* is agreed, its managers can agree a *change* in the same way, which gives new figures to some of its days or records what really moved. Their moves and messages go in the deal's *thread*. A site is *taken down* while its manager has it off the board, or a consultant *holds* it off. If a manager leaves, a consultant gives their sites to others, which is a *handover*. NOTES.md has the rules.

## From an empty server to an agreed deal
Run this in a fresh checkout. It starts the server with one account, an admin, who is a consultant too. Everyone else has to be invited.

    ADMIN_EMAIL=admin@example.com ADMIN_PASSWORD=dirt-wanted-2027 stet run

The server saves its data in the folder data/, and prints each mail in place of sending it. You can play all three people in one browser.

1. **The admin invites two managers.** Open http://127.0.0.1:8080, and sign in with that address and password. On People, invite Ann at ann@example.com and Bo at bo@example.com. The server prints a link for each, which works for a week, and inviting someone again sends a new one.
2. **Bo posts a fill.** Open his link, set a password, press "Sign in with it", and sign in as bo@example.com. Press "Post fill needed". Name the site Levee, give any location, and choose Clay. Make its first day next Monday, and its last day the Friday of that week. Enter 10 loads a day and 80 in all, and press "Post site".
3. **The admin approves it.** Sign out, and sign in as the admin. Levee is waiting on the home screen. Press "Review", tick Clay, and press "Save review".
4. **Ann posts a dig.** Open her link, and sign in as Bo did. Press "Post soil to remove", and post Basin with Clay and the same dates, at 12 loads a day and 100 in all. Its screen shows a match with Levee for 50 loads, since the two share five days and Levee can only take 10 on each.
5. **Ann makes an offer.** Press "50 loads", change "Loads a day" to 8, and press "Send offer".
6. **Bo accepts it.** Sign out, and sign in as Bo. The offer is on his home screen. Press "Needs your answer", and then "Accept 40 loads".

The deal now says "Agreed", and the Board shows that Basin has 60 loads left and Levee has 40. src/first_deal.tests takes these same steps.

## What's proved
`stet prove --thorough` proves what follows for every input, apart from the parts that are called tested. Today and earlier days are called *settled*.

### The two promises
1. **Agreed loads never exceed either site's daily capacity or its total, even when two deals are accepted together.** Each site has a *diary* of its limits and its agreed loads. It's proved that every agreed deal is in both of its sites' diaries, and that nothing else is. A diary is checked whenever it's made or read back, and that check is proved to be exactly this promise. For deals that are accepted together, the proof trusts Stet's library to save one call at a time, and tests race them.
2. **A site is only matched with soil classes that a consultant approved, and managers can't change that approval.** Every match that the server lists is of approved soil. No offer is open, and no deal stays agreed, unless its soil is approved. Only a consultant who has never managed a site changes an approval. A site's location and soil don't change once it has an approval or an offer.

### Whatever is saved
These hold for every call that saves something, including any that's added later. They're also checked on every write.
- Only its manager changes what a site says, or makes or undoes their own take-down. Only a consultant who doesn't manage a site holds it or lifts its hold. Only a consultant sets someone else's name.
- A site only changes its manager when a consultant who doesn't manage it hands it to someone else. That changes nothing else about any site, and no deal, change or approval. The old manager is recorded for good.
- No open offer, and no deal that was ever agreed, is between two of one manager's sites.
- A review saves its fill's total and last day as they are then. A deal only lapses or stops when its soil isn't approved.
- An offer is only made or accepted for tomorrow or later, while neither site is taken down. When it's made, it has loads, fits both sites and keeps to its terms.
- A deal is only agreed by the manager of the site that didn't make its latest offer, with that offer unchanged. Whoever made an offer or a change can't accept it, whichever site they manage.
- Apart from a call-off or a withdrawn approval, an agreed deal's loads only change when one site's manager accepts the other site's open change. The deal then has exactly that change's figures, and its other days stay as they were.
- Only a deal's managers propose or answer a change to it, and only once it has been agreed. A consultant can only close one whose soil isn't approved.
- No change is proposed or accepted that raises a day still to come while either site is taken down, or that alters a day after its deal ended. None is accepted if one of its days has come since it was proposed.
- A settled day never counts more loads than were agreed for it when it began, and it keeps its limit while it has loads. A deal that's called off or stopped keeps its loads up to today, and frees the rest.
- Only a deal's managers add to its thread, which is never edited. Each offer or change goes in it under its maker's name.
- Adding a site, an offer, a change or a message uses some of its author's daily allowance, and never goes over it. No new offer takes a fill over its limit of deals.

### Matches and figures
- Each match is between two managers' sites that aren't taken down, and its figure is exact. Some schedule that fits both sites from tomorrow on moves that many loads, and none moves more. Its first and last days are the first and last on which both sites have room.
- No match between two sites on the board is left out of a site's list, its manager's or a consultant's. Comparing two sites gives the same exact figure, or nothing if the soil isn't approved.
- An offer takes the earliest days first, each as full as its terms and both sites allow.
- A day that has been closed stays closed when its site is edited, as long as the site's dates still include it.
- In the week's trucks, every load for today or later is marked if its soil isn't approved.
- For a fill's own screen and for Approvals, the server marks it as grown, with its reviewed figures, just when rule 8 of NOTES.md says that it waits. Every such fill that the server looks up is on Approvals, and is in the list that waits for any consultant who has never managed a site. That the lookups miss none is only tested, and so is that the home screen and the count use that list.
- The day turns at midnight in the given time zone.

### Calls that do what was asked
- An open offer isn't refused if it fits both sites from tomorrow on, its soil is approved, neither site is taken down, and the other site's manager, who didn't make it, accepts it as it stands.
- A change is allowed just when it keeps to the rules above for its days, and the changed deal fits both sites in place of its present loads. An open change that's allowed isn't refused if the other site's manager, who didn't make it, accepts it as it stands. The deal then has the figures that they saw.
- Posting a site, editing it or giving a day its own limit saves exactly what was sent. A review saves exactly the classes that were ticked, and only for that site.
- Proposing a change saves exactly the figures that were sent, less those that alter nothing, and touches no deal or site. Turning a run of dates into figures is only tested.
- A call-off closes its deal's open change. Withdrawing a class closes the open changes on that fill's deals of that class, and no others. Working out which classes a review withdrew is only tested.
- A take-down or a hold is never refused, and nor is undoing it, so long as the sender still has that role at the site.
- A handover is made just when the caller is a consultant who doesn't manage the site, the site still has the manager that they saw, and the person that they picked can take it. That's another manager, who has accepted their invitation, isn't disabled, and isn't on the other side of one of its deals or open offers. The site goes to that person, and nobody's allowance is used.

### Requests that arrive late
- A first offer is only saved if the dig has the soil and the location that were sent with it, and its sender has the side that they had.
- A message, or a reason for a call-off, is only saved while the deal's two managers are its author and the person that they sent it to.
- A request for a manager's take-down never changes a hold, or the other way round.
- The check that a deal is as its manager saw it includes which site they answer for. That each move on a deal makes that check is only tested, and so is that the page sends what it shows.

### Privacy, accounts and mail
- A thread is only given to one of its deal's present managers. Anyone else who asks for it gets the same reply or refusal, whatever is in it.
- Only one function can give out a thread's words. The one other that looks inside finds who made the latest offer or change, and its answer is the same whatever was written.
- Each message, or reason for a call-off, is saved with two readers, and its words are only sent to them. For one from before there were handovers, they're the two who posted the sites. That a new one's readers are the two managers as it's saved is only tested.
- A manager who opens someone else's deal is refused just as if there were none. Looking up a manager's deals finds only their own. That it finds them all is only tested.
- An account only comes from an invitation or from the admin's settings, as far as src/main.stet lists the library's ways to add one.
- No mail about a deal or a handover is sent to someone who is found to be disabled as it goes out.
- When a class is withdrawn, the list of deals to mail about has each of the fill's open offers and agreed deals of that class, unless its last day has passed.

### Where the proofs stop
- They trust Stet's library to sign people in, to save one call at a time, and to find rows by an index.
- They end at what a call returns, and say nothing of a call that panics, or of how long one takes.
- They're about this build's calls, from an empty store on. Of rows that another build saved, a start only tests that deals, diaries and approvals agree.
- They go by the date at each call's own time, but it's only tested that each call uses the server's zone for that. Setting the clock or TZ back across midnight opens a settled day again.
- Four rules are proved of a function, and it's only tested that the server uses that function as it should. They are that closed days stay closed, that an offer takes the earliest days, and that withdrawing a class closes changes and lists the deals to mail about.
- No one claim says that every late request does what its screen showed.
- Two rules are only checked as the server runs. Two sites have at most one open offer, and every argument fits its type, such as a plan's two years.

## What's only tested
`stet test --thorough --scripts` runs the tests, which need Node 22.15 or later, Python 3 and Chromium. Beside the parts that are named above, these have no proof.
- Everything on the page is only tested. So are the overview, which loads are in the week's trucks, which weekday a date is, and what each mail says and who gets it.
- It's only tested that the other calls accept what they should, and how each refusal is worded. src/model.tests compares the server with a plain model over random moves. Other tests try screens that are out of date, lost replies, crashes and restarts.
- What each caller is told in a race is only tested. Acceptances, proposals, edits, holds, reviews, messages and handovers are raced against each other, about 200 times for each case.
- It's only tested which sites are on the board, how matches are ordered, how many days each shows, and that a list has no matches but those that were asked for.
- It's only tested that no other reply tells a manager of someone else's offer or change, or tells anyone else what a deal's managers wrote. The room that an agreed deal takes up is public.
- It's only tested who may invite, disable or promote whom, and that one consultant's review doesn't overwrite another's unseen.
- It's only tested that a new fill waits for review, and that a day whose loads were recorded as 0 keeps its limit when its site slows down.
- That earlier builds' data still opens is tested on four of their stores, in src/upgrade.tests.

The scripts in test/ run the built server at large sizes. slow/fullest_fill.py checks that a consultant can still hand over a fill with thousands of offers and deals, and withdraw its approval. It takes three minutes, so run it by hand, after `stet build`.

## Known limits
- A consultant needs a site's address to hand it over if it has had no offers, and is over or was taken off the board by its manager, since none of their screens lists it.
- A deal that was called off takes its dates and its daily figure from loads that no longer count, though its total is right.
- A deal with no loads is shown as stopped, and its managers are mailed, if its class is withdrawn even after its dates are over.
- If a fill gets its first review while its manager is typing a new location, their form can't be saved, and they have to start their edits again.
- If a fill leaves the board and comes back while its review is open on Approvals, the dialog opens again by itself, without what was typed.
- Mail is dropped after about three days without the relay.
- Disabling an admin leaves their invitations working, so look for those on People.

### How large a board it can bear
Invited people can overfill the board, since the only limit is each person's 200 sites, offers and messages a day. A request may use 256 MiB, and a screen that needs more shows a memory error. These figures are the server's, for sites and offers that run every day for two years. Shorter ones take less.

| | Works | Fails | What fails |
|-|-|-|-|
| Sites on the board | 4,000 | 4,600 | The home screen, Matches and each site's screen, for everyone |
| Matches in one list | 250,000, from 500 digs and 500 fills that all match. That takes 4 s | 360,000 | A consultant's Matches, which has everyone's |
| Offers and deals, including closed ones | 5,000 | 6,000 | A consultant's home screen, Deals, Trucks and each site's screen, and every screen of a manager who has that many |
| Agreed deals between sites on the board, whoever has them | 1,400 | 1,500 | The home screen, Matches and each site's screen, for everyone. At 2,900 a consultant's other screens fail too |
| Deals that have been changed, which take three times the memory | 1,400 | 1,600 | The same as for offers |

The limits share that memory, so keep well below them, at a few hundred sites of each kind. If someone floods the board, disable them on People, and hold their sites. Do that early, since the button is on the site's screen. After that screen fails, a hold takes a direct call of `sites/set_listed`, with `seen` as "hold". A consultant's home screen lists the held sites, and still answers with 6,000 of them. Nothing removes offers, and a site's deals count toward these figures for whoever it's handed to.

## The code
AGENTS.md says how to work on it.
- share/ has what both sides use. Start at room.stet, which works out what can move.
- src/ is the server. diary.stet keeps a site from being overbooked, change.stet says when a deal can be changed, and review_queue.stet says which fills wait for a review. state.stet and rules.stet have the tables and their rules, access.stet says who may see and do what, and privacy.stet has the proofs about what replies give away.
- site/ is the page, which starts in site/src/app.stet. It uses Stet's look, data tables, dialogs, toasts, combobox and icons. It leaves out MultiSelect, since six soil classes fit in view as checkboxes, and tooltips, since the charts print their numbers. The calendar, the charts, the days of a deal or a change, and the week of trucks aren't data tables, since their order is fixed.

## Putting it online
Stet's pages are experimental. After changing a saved type, run `stet accept`.

For a hosting service, run `stet release --verify --target x86_64-linux-gnu` and then `stet deploy docker`, which adds a Dockerfile and out/backup. Ship everything in out/, and give it these settings. `stet doc DEPLOY BACKUPS` has the rest.
- HOST=0.0.0.0 serves other machines, and PORT is 8080 by default. HOSTS lists the names that people call it by, separated by commas, such as notes.example.com or a router's nas.lan or nas.fritz.box. The server refuses any other, apart from an address or a local name such as localhost.
- STET_BEHIND_PROXY=https says that a proxy in front of it handles TLS. With no proxy, as on a local network, set it to `none`. Passwords and cookies then travel unencrypted.
- DATA is the folder that it saves in, which has to be on a disk that lasts. After the first start, set DATA_THERE=1, so that it won't start empty if that disk is missing. Back it up with `out/backup --from FOLDER --to NEW_FOLDER`, and never with cp.
- ADMIN_EMAIL and ADMIN_PASSWORD add an admin, and without one nobody can get in. Use an address that's yours, since its mail can reset the password. If no admin can sign in, a new address adds another.
- TZ is the sites' time zone, such as Europe/London. It decides when today ends, and so which loads can still be changed.
- SMTP is the mail relay's HOST:PORT, and SMTP_LOGIN is user:password@HOST if it needs a login. MAIL_FROM is the sender's address, and SITE_URL is where a mail's links lead.
