# Trailers Heading Home

A trailer board for the relay depots along one highway. A dispatcher picks where a load is going, and the board ranks the trailers in the yard, so that each drifts home in time for its inspection. It also lists those that now need a special trip. A fleet manager lists the depots and the trailers, and invites the dispatchers. NOTES.md has the rules, and the open questions.

    ADMIN_EMAIL=you@example.com ADMIN_PASSWORD=… stet run --watch

Open http://127.0.0.1:8081 and sign in, as the first fleet manager. To look around, load the sample fleet, open Nagoya, and press "Take this desk". Invitations are printed in the terminal. To start afresh, delete the data folder. This and the tests need Node 22.15 or later.

## What's proved
For any positions and any numbers of days (src/planning.stet):
- No trailer is suggested that the run would leave too few days to get home, and every other trailer is.
- A trailer that the run would leave newly in need of a special trip never ranks above one that it wouldn't. Short of that, one that gets closer to home gives way only to another that does, and is at least as urgent.
- A trailer counts as needing a special trip just when it's away and couldn't wait a day.

Finding the trailers in a yard, working out those positions and days, and the rest of the order are only tested.

For every change that the server can save (src/state.stet):
- A run leaves only from the sender's own depot, with a trailer that was standing there.
- No trailer is on two runs at once.
- No load leaves its trailer too few days unless a reason is saved with it, and a special trip goes to the trailer's home. Which day it is in Japan is only tested.
- A run ends once, and is never otherwise changed or removed. Only its destination records its arrival, and only its origin cancels it.
- Only a fleet manager changes the depots, who works where, or the list of trailers and their numbers, homes and dates.

The proofs take Stet's store on trust.

## What's only tested
- Checked on every save: each depot in use is on the highway, a trailer on the road has a run, and no two trailers share a number.
- Who can see what. Everyone who's invited shares one board, so no table is private. Email addresses are for managers only.
- The figures and lists on the screens, and what happens with stale screens, two people at once, lost replies, midnight and crashes.

The gate is `stet prove --thorough`, and then `stet test --thorough --scripts`.

## The code
src/ is the server. Start with planning.stet, and then records.stet, state.stet and access.stet. The page starts in site/src/app.stet.

The page uses Stet's look, data_table, sortable, dialog, menus, toasts and tooltips. The ranking is a plain list and not a data_table, since its order is the advice, and mustn't be sorted away. Depots are picked from a plain select and not a combobox, since one highway has few.

## Putting it online
Stet's pages are experimental, and `stet doc KNOWN.pages` lists their known bugs.

For a hosting service, run `stet release --verify --target x86_64-linux-gnu` and then `stet deploy docker`, which adds a Dockerfile and out/backup. Ship everything in out/, and give it these settings. `stet doc DEPLOY BACKUPS` has the rest.
- HOST=0.0.0.0 serves other machines, and PORT is 8080 by default. HOSTS lists the names that people call it by, separated by commas, such as notes.example.com or a router's nas.lan or nas.fritz.box. The server refuses any other, apart from an address or a local name such as localhost.
- STET_BEHIND_PROXY=https says that a proxy in front of it handles TLS. With no proxy, as on a local network, set it to `none`. Passwords and cookies then travel unencrypted.
- DATA is the folder that it saves in, which has to be on a disk that lasts. After the first start, set DATA_THERE=1, so that it won't start empty if that disk is missing. Back it up with `out/backup --from FOLDER --to NEW_FOLDER`, and never with cp.
- ADMIN_EMAIL and ADMIN_PASSWORD add the first fleet manager. Use an address that's yours, since its mail can reset the password. If no manager can sign in, a new address adds another. Any manager can demote or disable any other.
- SMTP is the mail relay's HOST:PORT, and SMTP_LOGIN is user:password@HOST if it needs a login. MAIL_FROM is the sender's address, and SITE_URL is where a mail's links lead.
