# Dirt Wanted, Dirt Available

A floodplain consultancy's soil exchange, written in Stet. Site managers post soil to remove or fill that they need, and a consultant marks which classes each receiving site may take. The app works out how many truckloads any two sites could exchange on the days that they share. One manager proposes a daily amount, and the other accepts or counters. NOTES.md has the rules, and the questions that are still open.

    ADMIN_EMAIL=you@example.com ADMIN_PASSWORD=… stet run    # then open the address that it prints
    stet test --scripts
    stet prove

Anyone can join as a site manager, with a code that's mailed to them, and `stet run` prints the mail. The admin is a consultant, and makes others on the People screen. Admins can demote or disable each other. The server starts without those two settings, but then nobody can approve any soil. The tests need Node 22.15 or later, Python 3 and Chromium.

## What's proved
For every mutation, and also checked on every write:
- An agreed deal is in the diaries of both its sites, and nothing else is in a diary.
- No offer is open, and no deal stays agreed, unless its soil is approved for the receiving site.
- Only a consultant changes an approval, and never for a site that they manage. A site's location and soil don't change once it has an approval or a deal.
- A deal is only agreed by the manager who didn't make its latest offer, with that offer unchanged.
- Only its manager changes what a site says. Only a deal's managers add to its thread, which is never edited.

For the functions that work out loads:
- A diary never has more loads on any day than that day's limit, or more in all than its total. That's checked whenever a diary is made or read back, and the check is proved to be exactly this rule. Loads that the diary has room for always pass it.
- The room that two sites share on a day is the smaller of what each has free, and is nothing for today, earlier days or soil that isn't approved. No schedule that fits both sites moves more than the figure worked out from that room, and an offer can reach it.
- An offer fits both sites when it's made, and keeps to its terms.
- The one function that can read a thread gives nothing to anyone but the deal's two managers.

## What's only tested
- That the mutations accept what they should, and the words of each refusal. That includes deals accepted at the same moment, screens that are out of date, lost replies, crashes and restarts.
- Which weekday a date is, which day is today, that an offer takes the earliest days first, and that ending a deal frees just its loads from tomorrow on.
- Which matches are listed, in what order, and that each shows the figure for its two sites.
- That a manager can't see other managers' deals, or tell that an offer has been made. The room that an agreed deal takes up is public.
- The mail, and everything on the page.

test/busy_board.py runs the built server with 200 two-year sites that all match. Its slowest call, which lists those 10,000 matches, took under half a second when this was written.

## The code
- share/ has what both sides use. Start at room.stet, which works out what can move.
- src/ is the server. diary.stet keeps a site from being overbooked, state.stet and rules.stet have the tables and their rules, and access.stet says who may see and do what.
- site/ is the page, which starts in site/src/app.stet. It uses Stet's look, data tables, dialogs, toasts, combobox and icons. It leaves out MultiSelect, since six soil classes fit in view as checkboxes, and tooltips, since the charts print their numbers. The calendar, the charts and the week of trucks aren't data tables, since their order is fixed.

## Putting it online
Stet's pages are experimental. After changing a saved type, run `stet accept`.

For a hosting service, run `stet release --verify --target x86_64-linux-gnu` and then `stet deploy docker`, which adds a Dockerfile and out/backup. Ship everything in out/, and give it these settings. `stet doc DEPLOY BACKUPS` has the rest.
- HOST=0.0.0.0 serves other machines, and PORT is 8080 by default. HOSTS lists the names that people call it by, separated by commas, such as notes.example.com or a router's nas.lan or nas.fritz.box. The server refuses any other, apart from an address or a local name such as localhost.
- STET_BEHIND_PROXY=https says that a proxy in front of it handles TLS. With no proxy, as on a local network, set it to `none`. Passwords and cookies then travel unencrypted.
- DATA is the folder that it saves in, which has to be on a disk that lasts. After the first start, set DATA_THERE=1, so that it won't start empty if that disk is missing. Back it up with `out/backup --from FOLDER --to NEW_FOLDER`, and never with cp.
- ADMIN_EMAIL and ADMIN_PASSWORD add an admin. Use an address that's yours, since its mail can reset the password. If no admin can sign in, a new address adds another.
- TZ is the sites' time zone, such as Europe/London. It decides when today ends, and so which loads can still be changed.
- SMTP is the mail relay's HOST:PORT, and SMTP_LOGIN is user:password@HOST if it needs a login. MAIL_FROM is the sender's address, and SITE_URL is where a mail's links lead.
