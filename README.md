# Dirt Wanted, Dirt Available

A floodplain consultancy's soil exchange, written in Stet. Site managers post soil to remove or fill that they need, and a consultant marks which classes each receiving site may take. The app works out how many truckloads any two sites could exchange on the days that they share. One manager proposes a daily amount, and the other accepts or counters. Once a deal is agreed, they can change its loads in the same way, day by day, or record what really moved. If a manager leaves, a consultant hands their sites to others. NOTES.md has the rules, and the owner's decisions.

    ADMIN_EMAIL=you@example.com ADMIN_PASSWORD=… stet run    # then open the address that it prints
    stet test --scripts
    stet prove

The exchange is by invitation only. To get the first people in:
1. Start the server with ADMIN_EMAIL and ADMIN_PASSWORD, and sign in with them. A new server starts without those two settings, but then nobody can get in.
2. Open People, and invite each person by name and address. An admin is a consultant, and can invite managers, consultants and other admins. Any other consultant can invite managers.
3. Each is mailed a link to choose a password, which works for a week. Invite them again if it runs out. `stet run` prints the mail, and a real server needs the mail settings under "Putting it online".

Admins can demote or disable each other. The tests need Node 22.15 or later, Python 3 and Chromium.

## How large a board it can bear
Invited people can still overfill the board, since the only limit is each person's 200 sites, offers and messages a day. A request may use 256 MiB, and a screen that needs more shows a memory error. These figures are the server's, for sites and offers that run every day for two years. Shorter ones take less.

| | Works | Fails | What fails |
|-|-|-|-|
| Sites on the board | 4,000 | 4,600 | The home screen, Matches and each site's screen, for everyone |
| Matches in one list | 250,000, from 500 digs and 500 fills that all match. That takes 4 s | 360,000 | A consultant's Matches, which has everyone's |
| Offers and deals, including closed ones | 5,000 | 6,000 | A consultant's home screen, Deals, Trucks and each site's screen, and every screen of a manager who has that many |
| Agreed deals between sites on the board, whoever has them | 1,400 | 1,500 | The home screen, Matches and each site's screen, for everyone. At 2,900 a consultant's other screens fail too |
| Deals that have been changed, which take three times the memory | 1,400 | 1,600 | The same as for offers |

The limits share that memory, so keep well below them, at a few hundred sites of each kind. If someone floods the board, disable them on People, and hold their sites. Do that early, since the button is on the site's screen. After that screen fails, a hold takes a direct call of `sites/set_listed`, with `seen` as "hold". A consultant's home screen lists the held sites, and still answers with 6,000 of them. Nothing removes offers, and a site's deals count toward these figures for whoever it's handed to.

## What's proved
A *dig* is a site with soil to remove, and a *fill* is one that needs some. A site's *diary* has its limits and its agreed loads. A site is *taken down* while its manager has it off the board, or a consultant *holds* it off. A *change* gives new figures to some of an agreed deal's days, and a deal's *thread* has its moves and messages. Today and earlier days are *settled*.

For every call that saves something (a *mutation*), including any that's added later, and also checked on every write:
- An agreed deal counts against both of its sites, and nothing else counts against a site.
- No offer is open, and no deal stays agreed, unless its soil is approved for the receiving site. A deal only lapses or stops when it isn't.
- Only a consultant who has never managed a site changes an approval. A site's location and soil don't change once it has an approval or a deal.
- A review saves its fill's total and last day as they are then.
- Only a consultant who doesn't manage a site holds it or lifts its hold. Only its manager makes or undoes their own take-down.
- A site only changes its manager when a consultant who doesn't manage it hands it to someone else. That changes nothing else about any site, and no deal, change or approval. The old manager is recorded for good.
- No open offer, and no deal that was ever agreed, is between two of one manager's sites.
- An offer is only made or accepted while neither site is taken down, and they have different managers. When it's made, it has loads, fits both sites and keeps to its terms.
- A deal is only agreed by the manager of the site that didn't make its latest offer, with that offer unchanged.
- Each offer or change goes in its deal's thread under the name of whoever made it. Whoever made the latest one there can't accept it, whichever site they manage.
- An offer is only made or accepted for tomorrow or later. A deal that's called off or stopped keeps its loads up to today, and frees the rest. A settled day keeps its limit while it has loads.
- Apart from a call-off or a withdrawn approval, an agreed deal's loads only change when one site's manager accepts the other site's open change. The deal then has exactly that change's figures, and its other days stay as they were.
- Only a deal's managers propose or answer a change to it, and only once it has been agreed. A consultant can only close one whose soil isn't approved.
- A day that has come never counts more loads than were agreed for it when it began.
- No change is proposed or accepted that raises a day still to come while either site is taken down, or that alters a day after its deal ended. None is accepted if one of its days has come since it was proposed.
- Only its manager changes what a site says, and only a consultant sets someone else's name. Only a deal's managers add to its thread, which is never edited.
- Adding a site, an offer, a change or a message uses some of its author's daily allowance, and never goes over it. No new offer takes a receiving site over its limit of deals.

For the functions that work out loads:
- A diary never has more loads on any day than that day's limit, or more in all than its total. That's checked whenever a diary is made or read back, and the check is proved to be exactly this rule. Loads that the diary has room for always pass it.
- A day that has been closed stays closed when a site's plan is edited, as long as its dates still include that day.
- An open offer isn't refused if it fits both sites from tomorrow on, its soil is approved, neither site is taken down, and the other site's manager, who didn't make it, accepts it as it stands.
- A change is allowed just when it keeps to the rules above for its days, and the changed deal fits both sites in place of its present loads. An open change that's allowed isn't refused, if the other site's manager, who didn't make it, accepts it as it stands. The deal then has the figures that they saw.
- Each match that the server lists is of approved soil, between two managers' sites that aren't taken down. Its figure is exact: some schedule that fits both sites from tomorrow on moves that many loads, and none moves more. Its first and last days are the first and last on which both have room.
- No match between two sites on the board is left out of a site's list, its manager's or a consultant's.
- Comparing two sites gives the same exact figure, or nothing if the soil isn't approved.
- An offer takes the earliest days first, each as full as its terms and both sites allow.
- In the week's trucks, every load for today or later is marked if its soil isn't approved.
- The day turns at midnight in the given time zone.

For what people enter:
- A review saves exactly the classes that were ticked, and only for that site.
- Posting a site, editing it or giving a day its own limit saves exactly what was sent.
- Proposing a change saves exactly the figures that were sent, less those that alter nothing, and touches no deal or site. Turning a run of dates into figures is done on the page, and is only tested.
- A call-off leaves its deal with no open change.
- Withdrawing a class closes the open changes on that fill's deals of that class, and no others. Working out which classes a review withdrew is only tested.
- A manager's take-down or a consultant's hold is never refused, and nor is undoing it, so long as the sender still has that role at the site.

For a request that arrives late:
- A first offer is only saved if the dig has the soil and the location that were sent with it, and its sender has the side that they had. That a new name or new notes don't stop it is only tested.
- A message, or a reason for a call-off, is only saved while the deal's two managers are its author and the person that they sent it to.
- A request for a manager's take-down never changes a hold, or the other way round.
- The check that a deal is as its manager saw it includes which site they answer for. That each move on a deal makes that check is only tested, and so is that the page sends what it shows.

For a handover:
- It's made just when the caller is a consultant who doesn't manage the site, the site still has the manager that they saw, and the person that they picked can take it. That's another manager, who has accepted their invitation, isn't disabled, and isn't on the other side of one of its deals or open offers.
- The site goes to that person, and nobody's allowance is used.

For a fill that grows:
- For its own screen and for Approvals, the server marks it just when it has a higher total or a later last day than at its review, and is on the board or has loads from tomorrow on. The mark has the reviewed figures.
- Every such fill that the server looks up is on Approvals, and is in the list of those that wait for any consultant who has never managed a site. That the lookups by date miss none is only tested, and so is that the home screen and the Approvals count use that list.

For the mail:
- No mail about a deal or a handover is sent to someone who is found to be disabled as it goes out.
- When a class is withdrawn, the list of deals whose managers are told has each of the fill's open offers and agreed deals of that class, unless its last day has passed. Sending those mails is only tested, and so is telling those whose change was closed.

For accounts:
- Nobody can join by themselves. An account only comes from an invitation or from the admin's settings, as far as the library's ways to add one are listed in src/main.stet. That only a consultant can invite is only tested.

For what's private:
- A thread is only given to one of its deal's present managers. Anyone else who asks for it gets the same reply or refusal, whatever is in it. One other function looks inside, to find who made the latest offer or change. That it gives away no words is only tested.
- Each message, or reason for a call-off, is saved with two readers, and its words are only sent to them. For one from before there were handovers, they're the two who posted the sites. That a new one's readers are the two managers as it's saved is only tested.
- A manager who opens someone else's deal is refused just as if there were none. Looking up a manager's deals finds only their own. That it finds them all is only tested.

### Where the proofs stop
- No one claim says that every late request does what its screen showed. A new mutation needs its own check, and a case in src/late_requests.tests.
- Four rules are proved of a function, and it's only tested that the server uses that function as it should. They are that closed days stay closed, that an offer takes the earliest days, and that withdrawing a class closes changes and lists the deals to mail about.
- They trust Stet's library to sign people in, to save mutations one at a time, and to find rows by an index. That mutations take turns is why the rules hold for offers and changes that are accepted together.
- The rules are about this build's mutations, from an empty store on. Of rows that another build saved, a start only tests that deals, diaries and approvals agree.
- The rules go by the date that a mutation stamps. That's proved to be the date at that mutation's own time, but that each call uses the server's zone for it is only tested. Setting the clock or TZ back across midnight opens a settled day again.
- They end at what a query or a mutation returns, and say nothing of a call that panics, or of how long one takes.

## What's only checked at run time
- That two sites have at most one open offer, which is a unique index.
- That an argument fits its type, such as a plan's two years.

## What's only tested
- That the other mutations accept what they should, and the words of each refusal. src/model.tests compares the server with a plain model over random moves. Others try screens that are out of date, lost replies, crashes and restarts.
- What each caller is told in a race: two or three acceptances at once, two proposals, or an acceptance against an edit, a counter, a withdrawal or a review. Also a hold against its manager's changes, and a review against a fill's growth. For a change, they're its acceptance against an offer's, a replacement, a withdrawal, a call-off, a closed day, a hold or a review, and two proposals at once. For a handover, they're another handover, an offer by the new manager, the old manager's acceptance or message, and the other manager's message or call-off. The gate runs each case about 200 times, with different head starts and orders.
- Which weekday a date is, and that screens and mutations turn at midnight in zones ahead of UTC and behind it.
- Which sites are on the board, the order of matches, the count of days that each shows, and that a list has no matches but those that were asked for.
- That no other reply tells a manager that an offer or a change has been made, or tells anyone else what a deal's managers wrote, including a site's new manager. The room that an agreed deal takes up is public.
- That one consultant's review doesn't overwrite another's unseen.
- That a day whose loads were recorded as 0 keeps its limit when its site slows down.
- Who may invite, disable or promote whom.
- That a new fill waits for review, and so does one whose review has no figures. src/upgrade.tests opens a store that was saved before there were holds or figures, and changes a deal in one from before there were changes. It hands sites over in a third, which has messages and waiting mail from before there were handovers. A fourth has an open offer and an open change whose maker now has the other site.
- The overview and its held sites, which loads are in the week's trucks, what each mail says and who else gets it, and everything on the page. That includes each search for a soil class, and the chart's figures at widths from 320 up.

test/busy_board.py runs the built server with 200 two-year sites that all match. Its slowest call, which lists those 10,000 matches, took under half a second when this was written. test/full_board.py runs it with 4,000 sites. test/many_deals.py and slow/fullest_fill.py check that a consultant can still hand over, and withdraw an approval from, a site with a great many deals, and the first changes every day of a two-year one. The second takes three minutes, so the gate doesn't run it.

## The code
- share/ has what both sides use. Start at room.stet, which works out what can move.
- src/ is the server. diary.stet keeps a site from being overbooked, change.stet says when a deal can be changed, state.stet and rules.stet have the tables and their rules, and access.stet says who may see and do what. privacy.stet has the proofs about what replies give away.
- site/ is the page, which starts in site/src/app.stet. It uses Stet's look, data tables, dialogs, toasts, combobox and icons. It leaves out MultiSelect, since six soil classes fit in view as checkboxes, and tooltips, since the charts print their numbers. The calendar, the charts, the days of a deal or a change, and the week of trucks aren't data tables, since their order is fixed.

## Putting it online
Stet's pages are experimental. After changing a saved type, run `stet accept`.

For a hosting service, run `stet release --verify --target x86_64-linux-gnu` and then `stet deploy docker`, which adds a Dockerfile and out/backup. Ship everything in out/, and give it these settings. `stet doc DEPLOY BACKUPS` has the rest.
- HOST=0.0.0.0 serves other machines, and PORT is 8080 by default. HOSTS lists the names that people call it by, separated by commas, such as notes.example.com or a router's nas.lan or nas.fritz.box. The server refuses any other, apart from an address or a local name such as localhost.
- STET_BEHIND_PROXY=https says that a proxy in front of it handles TLS. With no proxy, as on a local network, set it to `none`. Passwords and cookies then travel unencrypted.
- DATA is the folder that it saves in, which has to be on a disk that lasts. After the first start, set DATA_THERE=1, so that it won't start empty if that disk is missing. Back it up with `out/backup --from FOLDER --to NEW_FOLDER`, and never with cp.
- ADMIN_EMAIL and ADMIN_PASSWORD add an admin. Use an address that's yours, since its mail can reset the password. If no admin can sign in, a new address adds another.
- TZ is the sites' time zone, such as Europe/London. It decides when today ends, and so which loads can still be changed.
- SMTP is the mail relay's HOST:PORT, and SMTP_LOGIN is user:password@HOST if it needs a login. MAIL_FROM is the sender's address, and SITE_URL is where a mail's links lead.
