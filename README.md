# Banner Calendar

A calendar for a company's homepage banner, in which campaigns clash only where they could reach the same kind of visitor. A marketer requests dates, a share of appearances, and an audience by region, device and new or returning customer. The app describes any part that's oversold and the campaigns in its way, and offers the rest as a smaller booking. It also suggests a lower share or later dates that would reach everyone. Anyone on staff can read the calendar, and preview the mix for one kind of visitor on any date.

It plans the banner, and doesn't serve it to the homepage. NOTES.md has the rules, the roles and the open questions.

## Starting it

    ADMIN_EMAIL=you@example.com ADMIN_PASSWORD=… stet run --watch

Open http://127.0.0.1:8081 and sign in with those. You're the editor, so list the regions, and then invite your colleagues under People. `stet run` prints each mail instead of sending it. Any editor can demote or disable another.

That command and the tests need Node 22.15 or later. To check a change, run `stet prove --thorough` and `stet test --thorough --scripts`. If it changes a saved type, run `stet accept` too.

## What's proved
These hold for every change that the server can make, starting from an empty calendar. The proofs trust Stet's store to apply changes one at a time, and don't cover rows that a different program saved.
- No kind of visitor is ever booked beyond 100% on any day.
- Only its owner or an editor cancels or rewords a campaign. Its owner, dates, share and audience never change, it's never removed, and a canceled one stays canceled.
- Only a marketer or an editor books, and in their own name. Only an editor changes the regions or the time zone.
- No campaign is booked to start before today, and no cancellation is backdated. Working out today's date in the time zone is only tested.

These hold for every request that's answered:
- The offered and refused audiences never overlap, and together they equal the request.
- A campaign is saved for exactly those in the request who had room on all of its days. That those days are the dates that were typed is only tested.
- The groups in which an audience is described cover all of it, and nobody else. Their wording is only tested.

## What's only tested
- A sensible request is accepted, and nothing is booked if the offer has changed since it was shown.
- Someone who isn't signed in sees nothing, and only editors see email addresses or manage accounts.
- A clash's days, the campaigns in its way, the suggested share and dates, and the mail to an owner.
- All that the screens show, including the calendar and the preview.
- Marketers who book at the same moment, lost replies, crashes and restarts. test/largest.py races the largest requests through the built server.

## Reading the code
- **share/** has what both sides use. Start with audience.stet.
- **src/** is the server. capacity.stet splits a request, schedule.stet saves it, state.stet has the rules, and access.stet says who may do what. Most other files export what a screen calls, and the .tests file beside each one tests that screen too.
- **site/** is the page, which starts in site/src/app.stet.

The page uses Stet's look, data table, dialogs, menus, comboboxes, toasts, tooltips and icons. The calendar and the grid of visitors don't use extra/data_table, since they need cells and headers that span columns, and have nothing to sort. The regions are a plain list, since each has only a name. They don't use extra/sortable, since their order decides nothing.

## Putting it online
Stet's pages are experimental.

For a hosting service, run `stet release --verify --target x86_64-linux-gnu` and then `stet deploy docker`, which adds a Dockerfile and out/backup. Ship everything in out/, and give it these settings. `stet doc DEPLOY BACKUPS` has the rest.
- HOST=0.0.0.0 serves other machines, and PORT is 8080 by default. HOSTS lists the names that people call it by, separated by commas, such as notes.example.com or a router's nas.lan or nas.fritz.box. The server refuses any other, apart from an address or a local name such as localhost.
- STET_BEHIND_PROXY=https says that a proxy in front of it handles TLS. With no proxy, as on a local network, set it to `none`. Passwords and cookies then travel unencrypted.
- DATA is the folder that it saves in, which has to be on a disk that lasts. After the first start, set DATA_THERE=1, so that it won't start empty if that disk is missing. Back it up with `out/backup --from FOLDER --to NEW_FOLDER`, and never with cp.
- ADMIN_EMAIL and ADMIN_PASSWORD add an editor. Use an address that's yours, since its mail can reset the password. If no editor can sign in, a new address adds another.
- SMTP is the mail relay's HOST:PORT, and SMTP_LOGIN is user:password@HOST if it needs a login. MAIL_FROM is the sender's address, and SITE_URL is where a mail's links lead. Without these the server starts, but nobody can be invited. SMTP=log prints each mail instead.
