# Reviews

## 2027-01-08, at a92a5ed
**No bug was found** in what's booked, who may do what, or what's saved.

### What was tried
- **The built server against a separate model,** for 2,500 random steps with kills between them: both offers, fills, withdrawals, cancellations and retired regions. Each quote's free shares, clashes, rivals and later dates agreed, as did the calendar's figures and daily marks.
- **Callers:** a stranger, a disabled account, twelve bookings at once, and two editors who demote each other at once.
- **Odd input:** the years 0 and 9999, shares such as 0, 150 and 12.5, names that look alike or have line breaks, and made-up addresses of screens.
- **Size:** about 5,000 bookings in 50 regions, where no query took over 0.3 s. In Chromium, a year's request with 38,430 scattered gaps was booked, and 21,000 of them were filled.
- **Faults:** a data file cut short (the server refuses to start), a second server on the same data (it waits), mail that's refused or queued over a restart, and a booking sent again after a lost reply (it's saved once).
- **The page in Chromium,** also at a phone's width and in other time zones: two people rewording at once, dialogs that are open while the data changes, and tabs left open past midnight.

### For the owner to decide
Each of these was seen, and is as NOTES.md says, but could hurt a user. The worst is first.
1. **A disabled editor can get back in.** An editor invites their own private address as an editor, under a colleague's name, and is then disabled. The link still works, and makes them an editor again. Should disabling or demoting an editor end their open invitations?
2. **One change under a fast clock stops the calendar.** On 1 March 2027 the server's clock is a year fast, an editor changes the time zone, and the clock is put right. Today stays 29 February 2028, so that year can't be booked and its campaigns have all ended. Any booking saves the date too, and nothing in the app undoes it.
3. **A wrong time zone can't be taken back that day.** At 11:00 UTC on 1 March an editor picks Pacific/Kiritimati, and at once goes back to UTC. Today stays 2 March, and a campaign whose last day is 1 March has ended and can't be canceled.
4. **A withdrawal can leave a running campaign with nothing to run.** Spring, 10 to 16 March, got Asia on every day and Europe only on the 10th. On the 12th it's withdrawn from Asia. That's allowed with no warning, and its page says "Running" and "Everyone in Europe", with gaps from the 11th on, though it holds no day that's left. The ticket says to refuse "the last region that it reaches". Should a region whose days have all passed count?
5. **A clock that's set back erases days that ran.** A campaign runs from 1 March, and nothing else changes. On the 4th the clock goes back three days, and it's withdrawn from Asia. Asia's figures for 1 to 3 March go from 30 to 0.
6. **Rewording rewrites the past.** After a new headline on 4 March, the preview for 2 March shows it, and the one that ran is gone.

NOTES.md's open question, on the days that a withdrawn campaign has already run, is still open.

### Smaller things on the page
- Searching Campaigns for "Asia" lists a campaign in "all regions except Asia", and leaves out one in "all regions". It searches the words, and not the audience.
- While a marketer names a week's booking by the first offer, someone sells out one of its days. The dialog says "The rest of this audience has just been booked", though the second offer behind it has 72 of the 84 visitor-days.
- On a phone 390 pixels wide, a campaign named `spring_sale_2027_homepage_takeover` makes its page scroll sideways, since its heading doesn't wrap.
- A request's dates, share and audience are lost on a reload, or on going to the calendar and back.

## 2027-01-08, a second review, at 4f64983
**No bug was found.** This one looked where the one above didn't, and that one's questions are still open.

### What was tried
- **The page's own words against a separate model,** in Chromium. Requests of 53 to 366 days among random rivals gave 22 bookings, 42 fills and 44 withdrawals, all by clicking. Each audience, clash, count and list of gaps was read back from the screen and agreed, after a live change and after a reload. So did the calendar's figures, and where its bars and daily marks are drawn.
- **The page in use:** dates typed a key at a time, Back and reload, sorting and searching, five browser languages, Arabic names, twelve tabs, a 45-second outage before a booking and just after it, and a session that ends while a dialog is open.
- **Accounts and mail,** through a test relay: odd and international addresses, a second invitation, old links after a disabling or a new password, 1,200 invitations, a demoted first editor after a restart, a reason that imitates a mail's end, and one full mailbox among good ones.
- **Unfriendly callers:** another site's page that sends a withdrawal, screens fetched by a stranger, Back after signing out, and forged sets of gaps and time zones. None saw or changed anything that they shouldn't.
- **Saved data:** an upgrade from 6540cd8, which is before gaps, with a mail waiting, and then a rollback (it's refused). Also a data folder that's linked or missing, a limit on file size, and files replaced while in use. No confirmed booking was lost.
- **Load:** with 1,765 campaigns in 50 regions, the calendar, list, preview and booking screens each opened within 0.6 s, and twelve open pages took a fifth of a core.

**Not tried:** README.md's Dockerfile and out/backup, since `stet deploy docker` needs a tool that wasn't installed. `stet release` passed, but its `--verify` needs another.

### For the owner to decide
Each of these was seen. None breaks a written rule, but each could hurt a user. The worst is first.
1. **Splitting a region can sell its visitors twice.** Spring has 100% of Europe from 10 to 16 January. An editor retires Europe, and lists Western Europe and Eastern Europe. Another marketer is offered 100% of both on those days, with no clash, and books it. Spring runs on, so the same people are booked to 200%. README.md and the Regions screen both leave overlaps to the editor, but these are the natural steps for a split, and nothing says which campaigns still hold the old region, or until when. Should Retire list them, or should a new region be able to take over an old one's bookings?
2. **Renaming a region changes what its campaigns say they booked.** After Asia is renamed Japan, a campaign for "Everyone in Europe and Asia" reads "Everyone in Europe and Japan". Nothing asks first, or shows the old name. That's right for a typo, but not for a narrower market. NOTES.md doesn't mention renaming.
3. **An editor's rewording leaves no trace.** An editor changes the headline of Ann's campaign to "90% off". It's still "Booked by Ann", nothing says who changed it, and she isn't mailed, as she would be for a cancellation.
4. **Mail that the relay refuses is dropped, and only the log says so.** With a 550 from the relay, the editor still reads "They'll get a link by email". A cancellation's mail is also given up after one try, so an owner may not learn that their campaign is off.
5. **Every editor that ADMIN_EMAIL adds is called "Editor", for good.** With two of them, a cancellation's record and its mail don't tell staff which one made it. Nobody's name can be changed once they've joined, and two people can have the same one.

### Smaller things on the page
- **An open offer freezes once its request can't be booked.** With Book open for Europe and Asia, an editor retires Asia, and someone then sells out Europe. A notice says "Asia no longer takes bookings", but the offer still says "There's room for your whole audience", with Europe 100% free, until the request is edited. The offer also stays when its first day passes. Booking it is refused, so nothing wrong is saved.
- Typing a time zone's usual name, such as `America/New_York`, gives "No matches", since the list has a space in place of the underscore.
- Searching Campaigns for "40%" finds nothing, though the Share column shows "40%". Searching for "40" works.
