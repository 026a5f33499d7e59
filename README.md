# Trailers Heading Home

A trailer board for the relay depots along one highway. A dispatcher picks where a load is going, and the board ranks the trailers in the yard, so that each drifts home in time for its inspection. It also lists those that now need a special trip. Dispatchers book their coming loads, and a plan for the whole highway gives each a trailer, and says which to send empty so that they're there in time. A dispatcher can keep a trailer in their yard for a load, and the plan then works around it. A fleet manager lists the depots and the trailers, and invites the dispatchers. Each trailer's page lists its edits, corrections and inspections. NOTES.md has the rules.

    ADMIN_EMAIL=you@example.com ADMIN_PASSWORD=… stet run --watch

Open http://127.0.0.1:8081 and sign in, as the first fleet manager. To look around, load the sample fleet, open Nagoya, and press "Take this desk". Invitations are printed in the terminal. To start afresh, delete the data folder. This and the tests need Node 22.15 or later.

## What's proved
About the boards and the fleet's list, as the server sends them (src/board.stet, src/trailers.stet and src/ranking.stet):
- A board never suggests a trailer that the run would leave too few days to get home. It suggests every other trailer that stands in its yard, once, and no others. The rest of the yard is held back.
- The suggestions come in exactly the order that NOTES.md gives, and a trailer's number only settles the last tie. Which of two numbers comes first is only tested. A trailer that the run would leave newly in need of a special trip never ranks above one that it wouldn't.
- A board's yard has every trailer that stands there, the fleet's list has every trailer, and neither has any other. Each trailer has the right days from home and days to spare, on the road too. It's marked as needing a special trip exactly when it's away and couldn't wait a day.
- "Today" is the date in Japan, for any clock from 1970 to the year 9800 (src/calendar.stet).

Nothing is proved about the page. It's only tested that it draws the ranking in that order, lists the marked trailers as special trips, and sends the trailer and the depot that its dialog shows.

About the plan for the waiting loads (src/scheduling.stet and src/plan.stet):
- No planned run, loaded or empty, leaves its trailer too few days to get home.
- A planned run starts where its trailer will be, and never before it would get there.
- A planned run that has a load takes it from its depot to its destination, on its day, or today if that has passed.
- When the plan searches a load's yard, or the whole highway, it finds a trailer if any there could take the load, apart from those that are kept for a load still to come. It picks the nearest, and of those the first in that day's ranking.
- A kept trailer gets no run before its load. If that load would leave it time to get home, it gets the load, and no other trailer is planned for it.
- The server lists every waiting load of a depot, or of the highway, and no others. Each names the trailer that's kept for it, if there is one.
- Bookings and keepings never change which trailers are suggested, their order, or which need a special trip.

It isn't proved that a load shows "No trailer" only when none could take it. These steps around the proved ones are only tested:
- The plan is given today's date and every waiting load.
- Each load gets its search, in the right order, and is given the trailer that was found, and no second one.
- The planned runs are turned into what the screens show.

About every change that the server can save (src/state.stet and src/valid_state.stet):
- A run leaves only from the sender's own depot, with a trailer that was standing there.
- A run goes to another depot, and is expected a day later for each depot along the way. The log has the true time of its departure and its end.
- No trailer is on two runs at once, and one that's on the road has an open run of its own.
- No load or empty run leaves its trailer too few days unless a reason that isn't blank is saved with it, and a special trip goes to the trailer's home.
- A run ends once, and is never otherwise changed or removed. Only its destination records its arrival, and only its origin cancels it.
- A booked load is waiting, or canceled, or has just one run that wasn't canceled, which has its depots and its note. A booking is never removed or rewritten, and one that's canceled stays so.
- Only its own depot books, cancels or sends a load. It's booked to another depot, from today to 14 days ahead, and never leaves before its day.
- Only a load's own depot keeps a trailer for it, or lets it go. Anyone else ends a keeping only by taking the trailer out of the yard, as a fleet manager's correction or removal does.
- A trailer is kept only while it stands at its load's depot and that load is waiting. It's kept for one load at most, and can't be kept for another until that keeping has ended.
- A trailer moves only by a run, or by a fleet manager's correction while it's standing. None is added or removed on the road.
- An inspection is recorded only while the trailer stands at home, under today's date, and with a later one for the next. A fleet manager can still edit the next date at any time.
- No listed trailer's number, home or inspection date changes, and its place is never corrected, without a new entry. The entry truly says who, when, from what and to what.
- One save makes one entry for a trailer at most, and none for an edit or a correction that changes nothing. No entry is ever changed or removed.
- Every trailer's home and yard, both ends of every open run and waiting load, and everyone's desk are on the highway. A closed depot keeps its name.
- Only a fleet manager changes the depots, who works where, or the list of trailers and their numbers, homes and dates.

These rules say nothing of changes that an earlier release saved. But a release checks the data that it starts with, and won't start if that has a trailer on two runs, one on the road with no run, a booked load that's lost or sent twice, a kept trailer that isn't where its load waits, a depot in use that's off the highway, or two trailers or depots whose numbers or names count as the same.

About accepting valid work (src/runs.stet, src/bookings.stet, src/keeping.stet and src/trailers.stet):
- A booking, a load, an empty run, a special trip, an arrival, a cancellation or an inspection is refused only if NOTES.md rules it out, a note is over 200 characters, or the trailer has changed since it was shown. Otherwise it's recorded as it was asked for.
- A kept trailer leaves on no other run than its load's, unless the request names that load as the one that the sender was shown. That the page names only a load that it did warn of is only tested.
- Keeping a trailer or letting it go is refused only if NOTES.md rules it out. Otherwise it does what was asked, leaves every other load's kept trailer alone, and makes no entry.
- Canceling a booked load's run makes the load wait again. Ending a run never changes what's kept.
- An inspection always makes an entry that's marked as one, and an edit's entry is marked as an edit.
- Recording an arrival or canceling a run never stops on one of this program's internal errors (a panic).

It's only tested that no other request stops on such an error, and that the checks on every save let valid work through. The proofs take Stet's store, its sign-in and the machine's clock on trust.

## What's checked on every save
- No two trailers share a number, and no two depots on the highway share a name.
- A load has one kept trailer at most, by a unique index. The proofs about a load's kept trailer rely on that.
- Only a fleet manager gives someone else a name.
- A booked load's run is marked as a load, and not as an empty run or a special trip.

## What's only tested
- Who can see what, and who can invite, promote or disable people. Everyone who's invited shares one board, so no table is private. Email addresses are for managers only: src/access.tests changes one, and fails if anyone else is sent anything different.
- Which numbers and names count as the same (share/spelling.stet), the order of numbers, and which text counts as blank. The claims use the code's own test for each, and prove only that a reason made of Unicode's spaces is blank. src/spelling.tests tries every character as a dash and as a blank.
- That data which an earlier release saved with a blank number and a blank reason still opens (test/old_blanks.py).
- A board's other figures and lists, such as the days to spare after a run, the order of the trailers that aren't suggested, and the runs coming in. src/model.tests compares those with a plain model, over weeks of random work.
- The whole plan, as it's sent: the order of the loads, each one's trailer and where that's coming from, the empty runs and which are offered, and each trailer's next run. The plain model plans too, by asking each day's board. It's run with trailers kept, and with none, which is how the plan is known to be as before.
- That a departure, a canceled load, a correction or a removal ends no other keeping than its own.
- That a kept trailer is marked and offered first, and that a dialog which sends it on another run says which load it's kept for. src/kept_departures.tests tries each way to send, from a screen that's behind.
- That a board's reply takes under a second with 3,000 trailers and 1,000 waiting loads, with none or 500 kept. test/large_plan.py times the built server.
- That a trailer's page lists its saved entries, newest first and under the right names. The plain model keeps entries too.
- That a date in another year shows its year, and that closing a depot between two others gives a warning.
- That a fleet manager's other changes are accepted and do what was asked, and that the sample only goes on an empty highway.
- That the fleet's search finds a number however it's typed. src/fleet_search.tests draws numbers and parts of them.
- That a tap on a depot picks it, and that long names can be read. src/long_names.tests draws names and widths from 320 pixels, in Chromium and with the fonts that its machine has.
- The screens, and what happens with stale screens, two people at once, lost replies, midnight and crashes.

The gate is `stet prove --thorough`, and then `stet test --thorough --scripts`. Two of its scripts need Python 3.9 or later.

## Limits
- Only the dashes that NOTES.md lists count as one. Other look-alikes, such as the kanji "一", don't, so "12一34" and "12-34" are two trailers.
- What counts as blank is a list: Unicode's spaces, controls and ignorable characters, U+2800 and U+FFFC. No such list can cover every font, so some other character may still be accepted and draw nothing.
- An empty run reserves nothing, so the load that it was sent for may lose that trailer to another.
- Two people may have one name, and a name can't be corrected once its invitation has been accepted. Everyone whom ADMIN_EMAIL adds is "Fleet manager". So an entry or a run may not tell two people apart.
- People shows an invitation as "Invited" even if its mail was refused or it has expired.
- Removing a trailer and adding it again makes no entry, so its date can be changed that way with no record that can be seen.

## The code
src/ is the server. Start with ranking.stet, and then records.stet, state.stet and access.stet. scheduling.stet is the plan, which is worked out afresh for each reply and never saved. reckoning.stet says what the claims mean in terms of the saved rows. The page starts in site/src/app.stet. share/ has what both use, and anyone can read it.

The page uses Stet's look, data_table, sortable, dialog, menus, toasts and tooltips. The ranking is a plain list and not a data_table, since its order is the advice, and mustn't be sorted away. So are the waiting loads and the plan's lists, whose order is the order of the work. A booked load's trailer is picked from a select and not a combobox, since it's chosen by its group and its place in the ranking, and not by typing. A trailer to keep is picked the same way, from one yard in order of number. Depots are picked from a plain select and not a combobox, since one highway has few. A trailer's changes are rows of a data_table and not a diff_view, which is for documents and code. Numbers aren't sorted by extra/text_order, which would also reorder accents and punctuation.

## Putting it online
Once a trailer's change has been saved, a release from before entries were kept won't start on the data, since it would lose them. The same goes for a release from before bookings, once a booking or an empty run has been saved, and for one from before keeping, while any trailer is kept.

Earlier releases told more dashes and blanks apart. If one saved two numbers or two depots' names that now count as one, such as "12-34" and "12〜34", this release won't start, so change one of them first.

Stet's pages are experimental, and `stet doc KNOWN.pages` lists their known bugs.

For a hosting service, run `stet release --verify --target x86_64-linux-gnu` and then `stet deploy docker`, which adds a Dockerfile and out/backup. Ship everything in out/, and give it these settings. `stet doc DEPLOY BACKUPS` has the rest.
- HOST=0.0.0.0 serves other machines, and PORT is 8080 by default. HOSTS lists the names that people call it by, separated by commas, such as notes.example.com or a router's nas.lan or nas.fritz.box. The server refuses any other, apart from an address or a local name such as localhost.
- STET_BEHIND_PROXY=https says that a proxy in front of it handles TLS. With no proxy, as on a local network, set it to `none`. Passwords and cookies then travel unencrypted.
- DATA is the folder that it saves in, which has to be on a disk that lasts. After the first start, set DATA_THERE=1, so that it won't start empty if that disk is missing. Back it up with `out/backup --from FOLDER --to NEW_FOLDER`, and never with cp.
- ADMIN_EMAIL and ADMIN_PASSWORD add the first fleet manager. Use an address that's yours, since its mail can reset the password. If no manager can sign in, a new address adds another. Any manager can demote or disable any other.
- SMTP is the mail relay's HOST:PORT, and SMTP_LOGIN is user:password@HOST if it needs a login. MAIL_FROM is the sender's address, and SITE_URL is where a mail's links lead.
