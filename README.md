# Banner Calendar

Several marketing teams want the banner at the top of a company's homepage, though often for different visitors. This web app lets them share it. A marketer requests some dates, a share of the banner's appearances and an audience, and the app offers as much of that as is still free. Anyone on staff can read the calendar and preview what a visitor would see on any date. The app plans the banner, and doesn't serve it to the homepage.

A *kind of visitor* is one region, one device (desktop, tablet or phone), and either a new or a returning customer. A *visitor-day* is one kind of visitor on one day, and each has 100% to share out. What nobody has booked goes to the company's default banner.

When a request would oversell some visitor-days, the app describes the clash and makes up to two *offers*. The first has the kinds of visitor who have room on every day, and the second has every visitor-day that has room. The visitor-days that a campaign asked for and didn't get are its *gaps*, which its owner can fill once they have room. Its owner can also withdraw it from a region. NOTES.md has the rules and the roles.

## Try it
You need Stet, and Node 22.15 or later. Run this in a fresh checkout, since the example begins with an empty calendar. The server saves what you do in the folder data/.

    ADMIN_EMAIL=editor@example.com ADMIN_PASSWORD=try-the-calendar stet run --watch

The steps give the same figures on any date, so long as midnight in UTC doesn't pass while you follow them.

1. When it prints "Open http://127.0.0.1:8081", go there, and sign in with that email address and password. You're an editor, so you may also book.
2. Under **Regions**, add Europe and then Asia.
3. Open **Book**, which starts with everyone for seven days from today. Set the last day to be the same as the first, set the share to 70, and remove Asia. Press **Book this audience**, enter the name Flash and any headline, and press **Book it**.
4. Open **Book** again, and change only the share, to 40. That clashes with Flash, since Europe has just 30% free today. The page says "There's room for 6 of your 12 kinds of visitor", and lists "Everyone in Europe" as oversold.
   - The first offer is for everyone in Asia, which is 42 of 84 visitor-days.
   - The second leaves out only Europe today, and has 78 of 84 visitor-days.
   - To reach everyone, the page suggests lowering the share to 30%, or moving to the seven days from tomorrow.
5. Press **Book around the clashes** to take the second offer. Enter the name Spring and any headline, and press **Book it**. Spring's page lists one gap, which is everyone in Europe today.
6. Open **Preview**. Today, a new customer on a desktop in Europe gets Flash 70% of the time, and the default banner 30%. Press the arrow for the next day, and they get Spring 40% of the time, and the default banner 60%.

To add colleagues, invite them under **People**. `stet run` prints each mail instead of sending it.

## What's proved
The three rules of the brief (SPEC.md) are proved for every offer and every change that the server can make, starting from an empty calendar.

1. **No kind of visitor is ever booked beyond 100% on any day,** even when two marketers book together. It's up to the editor to list regions that don't overlap.
2. **The offered and refused audiences never overlap, and together they equal the request.** The first offer refuses exactly those whom the request would oversell on one of its days, and the second leaves out exactly the visitor-days that it would oversell.
3. **Only its owner or an editor can cancel a campaign.** If they've seen its current wording they always can, unless it has ended or is already canceled.

These are proved too. Each server function's claims give its exact conditions.
- **Roles.** Only a marketer or an editor books, and in their own name. Only its owner or an editor rewords a campaign, and only its owner fills its gaps or withdraws it. Only an editor changes the regions or the time zone.
- **Booking and filling.** A marketer gets exactly the visitor-days in the offer or the gaps that they send. If they may book and the request is valid, that succeeds exactly when what they send isn't empty and is still just what fits. None of the free shares or later dates that the server gives would oversell anyone.
- **Campaigns.** A campaign is never removed, and its owner, dates, share and request never change. It holds nothing outside its request, and loses a visitor-day only by being canceled or withdrawn from that region. Each of those is final, frees its share from today on and changes no other campaign. Only canceling takes the last days that it has left to run.
- **The past.** Nothing changes how much is booked on a day before today. Today never goes back before the last day on which a campaign or the time zone changed, though a clock that's set back can reopen the days since then.
- **Figures.** The figures in the calendar and the preview are what their kind of visitor has booked, and the preview has exactly the campaigns that reach its visitor. A campaign's details have its true audience, gaps and free gaps. A retired region has a "still booked" date exactly when something is booked there from today on, and that's the last such day.

The proofs are about the server, and stop before the page draws its answers. They trust Stet's store to apply changes one at a time and to discard one that fails, and Stet's sign-in to say who is calling and in what role. They don't cover a call that ends in an internal error (a panic), or data that a different program saved. A change that succeeds must still pass the checks at run time, below.

## What's checked at run time
The server refuses to save a change in which anyone but an editor sets someone else's name, or after which an open invitation's saved sender isn't an enabled editor. Those two rules aren't proved. It also checks the 100% rule on every change, though that is proved. That these three checks let every good change through is only tested.

## What's only tested
- All that the page draws and sends back is only tested. That includes the words for an audience, the counts of visitor-days, the search, and that an open Book page follows the server.
- The proofs take today's date as the server works it out from the clock and the time zone. That step is only tested.
- A clash's days and the campaigns in its way are only tested, as is whether the suggested share and dates are the best possible.
- The list of campaigns is only tested, with its statuses and people's names. So are the calendar's bars and its rows for retired regions, the preview's order, and which squares its grid has.
- Tests alone show that a rewording saves what was typed, and that nobody rewords or cancels a campaign whose wording has changed since they saw it.
- Tests alone show that a stranger sees nothing, that only editors see email addresses or manage accounts, and that an invitation's latest sender is saved and its link ends when it should.
- The limit on regions, their distinct names and all mail are only tested.
- Calls that race, lost replies, crashes, restarts and data from earlier releases are tested too.

To check a change, run `stet prove --thorough` and then `stet test --thorough --scripts`. The tests of layout need Chromium. If the change is to a saved type, run `stet accept` too.

## Reading the code
- **share/** has what both sides use. Start with audience.stet and visitor_days.stet.
- **src/** is the server. capacity.stet works out what fits, schedule.stet saves it, and campaign.stet explains what's saved. state.stet and rules.stet have the rules for every change, and access.stet says who may do what. Most other files export what a screen calls, and the .tests file beside each one tests that screen too. model.tests compares the whole server with a plain model over generated histories, and readme.tests follows the example above.
- **site/** is the page, which starts in site/src/app.stet.
- **test/** has the scripts that run the largest inputs through the built server.

The page uses Stet's look, data table, dialogs, menus, comboboxes, toasts, tooltips and icons. The calendar and the grid of visitors don't use extra/data_table, since they need cells and headers that span columns, and have nothing to sort. The regions are a plain list, since each has only a name. They don't use extra/sortable, since their order decides nothing. The region to withdraw from is chosen in a plain select, as in the calendar's filter, since there are at most 50.

## Putting it online
Stet's pages are experimental.

For a hosting service, run `stet release --verify --target x86_64-linux-gnu` and then `stet deploy docker`, which adds a Dockerfile and out/backup. Ship everything in out/, and give it these settings. `stet doc DEPLOY BACKUPS` has the rest.
- HOST=0.0.0.0 serves other machines, and PORT is 8080 by default. HOSTS lists the names that people call it by, separated by commas, such as notes.example.com or a router's nas.lan or nas.fritz.box. The server refuses any other, apart from an address or a local name such as localhost.
- STET_BEHIND_PROXY=https says that a proxy in front of it handles TLS. With no proxy, as on a local network, set it to `none`. Passwords and cookies then travel unencrypted.
- DATA is the folder that it saves in, which has to be on a disk that lasts. After the first start, set DATA_THERE=1, so that it won't start empty if that disk is missing. Back it up with `out/backup --from FOLDER --to NEW_FOLDER`, and never with cp.
- ADMIN_EMAIL and ADMIN_PASSWORD add an editor. Use an address that's yours, since its mail can reset the password. If no editor can sign in, a new address adds another.
- SMTP is the mail relay's HOST:PORT, and SMTP_LOGIN is user:password@HOST if it needs a login. MAIL_FROM is the sender's address, and SITE_URL is where a mail's links lead. Without these the server starts, but nobody can be invited. SMTP=log prints each mail instead.

Keep the server's clock right, since a date that has been saved can't be turned back (NOTES.md). Take a backup before each upgrade, since an earlier release may refuse the newer data, as one from before invitations had saved senders does.

## When an editor leaves
Any editor can demote or disable another, which withdraws every invitation that the other was the last to send. That has two limits, so also look under People for anyone whom you don't recognize.
- An account stays once its invitation has been accepted.
- An invitation stays if it was sent before the upgrade that added this rule, since its sender wasn't saved.

## Splitting a region
The app can't know which regions overlap, so it keeps to 100% in each listed region by itself. Campaigns run on in a retired region, and a new region that covers the same visitors can be sold again on those days. The app warns of that under Regions, and doesn't prevent it.

To split a region safely, or to merge some:
1. Retire the old region. If campaigns still hold it, it says "Still booked until" and the last such day.
2. Wait until that note has gone. To be rid of it sooner, search Campaigns for the region's name, and have their owners withdraw or cancel them.
3. Only then list the new regions, and don't restore the old one while they take bookings or are still booked.
