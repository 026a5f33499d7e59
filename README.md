# Trailers Heading Home

This is a trailer board for the relay depots along one highway. Drivers swap trailers at the depots, so a trailer can wander far from the home workshop where it has to be inspected. A dispatcher picks where a load is going, and the board ranks the trailers in the yard, so that each drifts home in time. It also lists those that now need a special trip home.

Dispatchers can book their coming loads too. A plan for the whole highway then gives each load a trailer, and says which to send empty so that they're there in time. A dispatcher can keep a trailer for a load, and the plan works around it. A fleet manager lists the depots and the trailers, and invites the dispatchers. NOTES.md has the rules.

## Sending your first load
You need Stet, and Node 22.15 or later. Start the app from this folder:

    ADMIN_EMAIL=you@example.com ADMIN_PASSWORD=heading-home-demo stet run --watch

1. Open http://127.0.0.1:8081, and sign in with that address and password. You're the first fleet manager.
2. Press "Or try a sample fleet", and then "Load the sample".
3. On the highway, press "Nagoya" to open its board. Press "Take this desk", so that you can send its trailers.
4. Under "Where is the load going?", press "Tokyo". TR-102 is suggested first, since it's due at Tokyo in two days, and this run gets it home.
5. Press "Send" beside TR-102, and then "Record departure". It's now under "Sent from here", and in the log.

If you invite someone under People, their invitation is printed in the terminal. To start afresh, stop the app and delete the data folder.

## What's proved, and what's only tested
The proofs are about the server. They take Stet's store, its sign-in and the machine's clock on trust, and say nothing of changes that an earlier release saved.

**The ranking.** It's proved that a board suggests just those trailers in its yard that the run would leave time to get home, in the order that NOTES.md gives. So are each trailer's days from home and days to spare, whether it needs a special trip, and that today is the date in Japan, from 1970 to the year 9800. A board's other figures and lists are only tested, against a plain model.

**Runs.** It's proved that a trailer leaves only from its sender's own depot, and is never on two runs. A load or an empty run that leaves it too few days has a reason saved with it. A run ends once, at the right depot, and is never otherwise changed or removed. A departure, an arrival or a cancellation is refused only if NOTES.md rules it out, a note or a reason is over 200 characters, or the trailer has changed since it was shown.

**Booked loads.** It's proved that a booked load is never lost or sent twice, and never leaves before its day. Only its own depot books, cancels or sends it.

**Kept trailers.** It's proved that a kept trailer stands where its load waits, and that only that depot keeps it or lets it go, though a fleet manager can take it out of the yard. It leaves on no other run unless the request names that load. That the page names only a load that it warned of is only tested.

**The plan.** It's proved that no planned run leaves its trailer too few days, or starts from a depot where it wouldn't be by then. A kept trailer gets no run before its load, and gets that load if it would have time. Each search for a trailer finds the nearest free one that could go, with the ranking to settle ties. It's only tested, against the model, that every load gets its search, in the right order and from today's date, and that the screens are sent the plan that results. So it isn't proved that a load shows "No trailer" only when none could take it.

**The fleet and the depots.** It's proved that only a fleet manager changes the depots, the list of trailers, or who works where, and that no depot closes while it's in use. An inspection is recorded only at home. Each inspection, and each edit or correction that changes something, makes a true entry, which is never changed or removed. That a manager's other changes are accepted is only tested.

**Checked on every save,** and not proved, are that no two trailers share a number, that no two open depots share a name, and that a load has one kept trailer at most. So are that only a fleet manager names someone else, and that a booked load's run is marked as a load.

**Only tested** are:
- the whole page, and what happens with stale screens, two people at once, lost replies, midnight and crashes;
- who can see what, and who can invite, promote or disable people;
- which numbers and names count as the same, the order of numbers, and which text counts as blank, since the claims use the code's own test for each;
- that the checks on every save let valid work through, and that a valid request doesn't stop on an internal error, though that's proved of ending a run;
- that a board's reply takes under a second with 3,000 trailers and 1,000 waiting loads.

To check all of this, run `stet prove --thorough`, and then `stet test --thorough --scripts`. Some tests need Chromium, and two scripts need Python 3.9 or later.

## Limits
- Only the dashes that NOTES.md lists count as one. Other look-alikes, such as the kanji "一", don't, so "12一34" and "12-34" are two trailers.
- What counts as blank is a list: Unicode's spaces, controls and ignorable characters, U+2800 and U+FFFC. No such list can cover every font, so some other character may still be accepted and draw nothing.
- An empty run reserves nothing, so the load that it was sent for may lose that trailer to another.
- Two people may have one name, and a name can't be corrected once its invitation has been accepted. Everyone whom ADMIN_EMAIL adds is "Fleet manager". So an entry or a run may not tell two people apart.
- People shows an invitation as "Invited" even if its mail was refused or it has expired.
- Removing a trailer and adding it again makes no entry, so its date can be changed that way with no record that can be seen.

## The code
The server is in src/. Start with ranking.stet, and then read records.stet, state.stet, change_rules.stet and runs.stet. scheduling.stet works out the plan afresh for each reply, and plan.stet turns it into what the screens show. The page starts in site/src/app.stet. share/ has what both use, and anyone can read it.

The page uses Stet's look, data_table, sortable, dialog, menus, toasts and tooltips. It leaves these parts aside:
- The ranking, the waiting loads and the plan's lists aren't a data_table, since their order is the advice, and mustn't be sorted away.
- Trailers and depots are picked from a select and not a combobox, since one yard's trailers are chosen by their place in a list, and one highway has few depots.
- A trailer's changes aren't a diff_view, which is for documents and code.
- Numbers aren't sorted by extra/text_order, which would also reorder accents and punctuation.

## Putting it online
Stet's pages are experimental, and `stet doc KNOWN.pages` lists their known bugs.

For a hosting service, run `stet release --verify --target x86_64-linux-gnu` and then `stet deploy docker`, which adds a Dockerfile and out/backup. Ship everything in out/, and give it these settings. `stet doc DEPLOY BACKUPS` has the rest.
- HOST=0.0.0.0 serves other machines, and PORT is 8080 by default. HOSTS lists the names that people call it by, separated by commas, such as notes.example.com or a router's nas.lan or nas.fritz.box. The server refuses any other, apart from an address or a local name such as localhost.
- STET_BEHIND_PROXY=https says that a proxy in front of it handles TLS. With no proxy, as on a local network, set it to `none`. Passwords and cookies then travel unencrypted.
- DATA is the folder that it saves in, which has to be on a disk that lasts. After the first start, set DATA_THERE=1, so that it won't start empty if that disk is missing. Back it up with `out/backup --from FOLDER --to NEW_FOLDER`, and never with cp.
- ADMIN_EMAIL and ADMIN_PASSWORD add the first fleet manager. Use an address that's yours, since its mail can reset the password. If no manager can sign in, a new address adds another. Any manager can demote or disable any other.
- SMTP is the mail relay's HOST:PORT, and SMTP_LOGIN is user:password@HOST if it needs a login. MAIL_FROM is the sender's address, and SITE_URL is where a mail's links lead.

A release checks the data that it starts with. It won't start if that has a trailer on two runs, one on the road with no run, a booked load that's lost or sent twice, a kept trailer that isn't where its load waits, or a depot in use that's off the highway. Nor will it if two numbers or two depots' names count as one. An earlier release may have saved both "12-34" and "12〜34", so change one of them before you upgrade.

You can't go back to a release that would lose data. One from before entries won't start once an entry has been saved, and one from before bookings won't once a booking or an empty run has. One from before keeping won't start while any trailer is kept.
