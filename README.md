# Banner Calendar

A calendar for a company's homepage banner, in which campaigns clash only where they could reach the same kind of visitor. A marketer requests dates, a share of appearances, and an audience by region, device and new or returning customer. The app describes any part that's oversold and the campaigns in its way, and offers the rest as a smaller booking. A second offer books around the clashes, and has every visitor-day (one kind of visitor on one day) on which the share fits. What a campaign didn't get are its gaps, which its owner can fill once they have room. Its owner can also withdraw it from a region, which frees that region from today on. The app also suggests a lower share or later dates that would reach everyone. Anyone on staff can read the calendar, and preview the mix for one kind of visitor on any date.

It plans the banner, and doesn't serve it to the homepage. NOTES.md has the rules and the roles.

## Starting it

    ADMIN_EMAIL=you@example.com ADMIN_PASSWORD=… stet run --watch

Open http://127.0.0.1:8081 and sign in with those. You're the editor, so list the regions, and then invite your colleagues under People. `stet run` prints each mail instead of sending it.

That command and the tests need Node 22.15 or later, and the tests of layout need Chromium. To check a change, run `stet prove --thorough` and `stet test --thorough --scripts`. If it changes a saved type, run `stet accept` too.

## When an editor leaves
Any editor can demote or disable another, which withdraws every invitation that the other was the last to send. That has two limits, so also look under People for anyone whom you don't recognize.
- An account stays once its invitation has been accepted.
- An invitation stays if it was sent before the upgrade that added this rule, since its sender wasn't saved.

## Splitting a region
The app can't know which regions overlap, so it keeps to 100% in each listed region by itself. Campaigns run on in a retired region, and a new region that covers the same visitors can be sold again on those days. The app warns of that under Regions, and doesn't prevent it.

To split a region safely, or to merge some:
1. Retire the old region. If campaigns still hold it, it says "Still booked until" and the last such day.
2. Wait until that note has gone. To be rid of it sooner, search Campaigns for the region's name, and have their owners withdraw or cancel them.
3. Only then list the new regions, and don't restore the old one while they take bookings or are still booked.

## What's proved
The proofs are about the server, and stop before the page draws its answers. They trust Stet's store to apply changes one at a time and to discard one that fails, and Stet's sign-in to say who is calling and in what role. They take "today" as the server works it out, which is only tested. They don't cover data that a different program saved.

These hold for every change that the server can make, starting from an empty calendar.
- No kind of visitor is ever booked beyond 100% on any day. It's up to the editor to list regions that don't overlap.
- Only a marketer or an editor books, and in their own name. Only an editor changes the regions or the time zone.
- Only its owner or an editor cancels or rewords a campaign, and a cancellation records who made it. A canceled campaign stays canceled.
- A campaign is never removed, and its id, owner, dates, share and request never change.
- Only its owner changes a campaign's audience. To add visitor-days to it, they must still be a marketer or an editor.
- A campaign never holds a visitor-day outside its request, and never gains one that has passed. It loses one only by being canceled, or withdrawn from that region.
- Only its owner withdraws a campaign from a region. That's never undone, and the campaign never gains a visitor-day there afterwards.
- A campaign that holds visitor-days from today on still has some after any change but its cancellation.
- Nothing changes how much any kind of visitor has booked on a day before today.
- Today never goes back before the last day on which a campaign or the time zone changed, whatever the zone or the clock says later. A clock that's set back can still reopen the days since then.

These hold for each answer that the server gives, unless an internal error (a panic) ends the call. A change that "succeeds" here must still pass the checks at run time, below.
- **A request** from a marketer or an editor gets a quote if it starts today or later, lasts 1 to 366 days, reaches someone, repeats no choice, and names only regions that take bookings. Any other request of theirs is answered with a reason in its place, and nobody else gets a quote.
- **A quote's** offered and refused audiences never overlap, and together they equal the request. It refuses exactly those whom the request would take past 100% on one of its days, and its clashes cover exactly those.
- **A quote's suggestions** never oversell anyone. They are a free share for each kind of visitor in the request, and any later dates. That they're the best possible is only tested.
- **A second offer** is made exactly when someone who is refused has room on a requested day. On each day, it leaves out exactly those who'd be oversold, and includes the rest of the request and nobody else.
- **Accepting either offer** succeeds exactly when the request would still get a quote, and the offer is still just what fits, and isn't empty. That saves one new campaign, with the offer's audience and visitor-days and the dates and share that were asked for, and changes no other.
- **Filling gaps** succeeds exactly when its owner, as a marketer or an editor, sends just the gaps that are free now, and there are some. The campaign gains its full share on those and on nothing else, and no other campaign changes. Everyone in its audience then has at least one day.
- **Withdrawing** succeeds exactly when the owner of a campaign that's neither canceled nor ended names a listed region that it asked for and hasn't left, some of its audience is in another region, and this one doesn't have all of the visitor-days that it has left to run, if there are any.
- **A withdrawn campaign** holds nothing in that region from today on, and the region leaves its audience and its gaps. Its wording, its earlier days, all that it holds in other regions and every other campaign stay as they were.
- **Canceling** frees that campaign's share from today on, and changes no other. Its owner or an editor who has seen its current wording can always cancel, unless it has ended or is already canceled.
- **Rewording** changes nothing about any campaign but that one's name, headline and color. That it's accepted, and saves what was typed, is only tested.
- **A campaign's details** have its saved wording, dates, share and withdrawn regions. Outside those regions, they have its audience, those who were refused and its gaps. The gaps that they call free are exactly those with room for its full share, from today on and outside retired regions. A canceled campaign has no free gaps.
- **The preview** is for the visitor and the date that were asked for, in any listed region. It lists exactly the campaigns that reach that visitor on that day, with their shares, and the rest of the 100% is unbooked. Each figure in its grid is what that kind of visitor has booked.
- **The calendar** is given for any month that's asked for. Each region that takes bookings has a row, unless it's filtered out, with a figure for every day. That is what the region's fullest kind of visitor has booked that day, among those that the filters leave.
- **A retired region** is given a "still booked" date exactly when something is booked there from today on, and that's the last such day. No other region is given one.
- **An audience is described in groups,** which cover all of it and nobody else. That a list or a bar describes the right audience, and in the right words, is only tested.

## What's checked at run time
A change that broke any of these rules wouldn't be saved. That the checks let every good change through is only tested.
- Only an editor sets someone else's name.
- The saved sender of each open invitation is an editor who isn't disabled. That the latest sender is the one who's saved, and that a withdrawn link fails, is only tested.
- No kind of visitor is booked beyond 100%. That's proved as well.

## What's only tested
- The date that it is in the chosen time zone.
- All that the screens draw, including the note that some of an audience misses days, and that the page sends back the offer or the gaps that it showed, or the region that was chosen.
- That an open Book page follows the server's answer, and the words of each reason.
- Which campaigns are in the list of campaigns, and which a search finds. Also each one's status, and the names that are shown for its owner and for whoever canceled it.
- That nobody rewords or cancels a campaign whose wording has changed since they saw it.
- The counts of visitor-days, and the lines in which gaps are listed.
- Which squares the preview's grid has, the month that the calendar opens on, its bars with their daily marks, its rows for retired regions, and the order of the preview's campaigns.
- A clash's days, the campaigns in its way, and that each free share is the largest and the suggested dates are the earliest.
- Someone who isn't signed in sees nothing, and only editors see email addresses, give roles or manage accounts. package.stet also limits which files may look up an account.
- The limit on regions, their distinct names, the mail to an owner, and that a withdrawal mails nobody.
- Marketers who book, fill gaps or withdraw at the same moment, invitations that are sent or accepted as their sender is disabled, lost replies, crashes, restarts, and data that was saved before there were withdrawals or saved senders.

src/model.tests compares the whole server with a plain model, over generated bookings by both offers, fills, withdrawals, cancellations, time zones and restarts. test/largest.py races the largest requests through the built server, and test/largest_gaps.py does that with every second day sold out. test/largest_withdrawals.py withdraws the largest campaign from all of its regions at once, and test/largest_invitations.py disables an editor who has 5,000 open invitations. Generated histories also check who can join (src/people.tests), what an open Book page shows (src/quote.tests) and what a region's name finds (src/campaigns.tests).

## Reading the code
- **share/** has what both sides use. Start with audience.stet and visitor_days.stet.
- **src/** is the server. capacity.stet splits a request, schedule.stet saves it, state.stet has the rules, today.stet keeps the date, and access.stet says who may do what. Most other files export what a screen calls, and the .tests file beside each one tests that screen too.
- **site/** is the page, which starts in site/src/app.stet.

The page uses Stet's look, data table, dialogs, menus, comboboxes, toasts, tooltips and icons. The calendar and the grid of visitors don't use extra/data_table, since they need cells and headers that span columns, and have nothing to sort. The regions are a plain list, since each has only a name. They don't use extra/sortable, since their order decides nothing. The region to withdraw from is chosen in a plain select, as in the calendar's filter, since there are at most 50.

## Putting it online
Stet's pages are experimental.

For a hosting service, run `stet release --verify --target x86_64-linux-gnu` and then `stet deploy docker`, which adds a Dockerfile and out/backup. Ship everything in out/, and give it these settings. `stet doc DEPLOY BACKUPS` has the rest.
- HOST=0.0.0.0 serves other machines, and PORT is 8080 by default. HOSTS lists the names that people call it by, separated by commas, such as notes.example.com or a router's nas.lan or nas.fritz.box. The server refuses any other, apart from an address or a local name such as localhost.
- STET_BEHIND_PROXY=https says that a proxy in front of it handles TLS. With no proxy, as on a local network, set it to `none`. Passwords and cookies then travel unencrypted.
- DATA is the folder that it saves in, which has to be on a disk that lasts. After the first start, set DATA_THERE=1, so that it won't start empty if that disk is missing. Back it up with `out/backup --from FOLDER --to NEW_FOLDER`, and never with cp.
- ADMIN_EMAIL and ADMIN_PASSWORD add an editor. Use an address that's yours, since its mail can reset the password. If no editor can sign in, a new address adds another.
- SMTP is the mail relay's HOST:PORT, and SMTP_LOGIN is user:password@HOST if it needs a login. MAIL_FROM is the sender's address, and SITE_URL is where a mail's links lead. Without these the server starts, but nobody can be invited. SMTP=log prints each mail instead.

Keep the server's clock right, since a date that has been saved can't be turned back (NOTES.md). Take a backup before each upgrade, since an earlier release may refuse the newer data, as one from before invitations had saved senders does.
