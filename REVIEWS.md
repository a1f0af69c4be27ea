# Reviews

## 2027-01-08, at a92a5ed
**No bug was found** in what's booked, who may do what, or what's saved.

### What was tried
- **The built server against a separate model,** for 2,500 random steps with kills between them: both offers, fills, withdrawals, cancellations and retired regions. Each quote's free shares, clashes, rivals and later dates agreed, as did the calendar's figures and daily marks.
- **Callers:** a stranger, a disabled account, twelve bookings at once, and two editors who demote each other at once.
- **Odd input:** the years 0 and 9999, shares such as 0, 150 and 12.5, names that look alike or have line breaks, and made-up addresses of screens.
- **Size:** about 5,000 bookings in 50 regions, where no query took over 0.3 s. In Chromium, a year's request with 38,430 scattered gaps was booked, and 21,000 of them were filled.
- **Faults:** a data file cut short (the server refuses to start), a second server on the same data (it waits), mail that's refused or queued over a restart, and a booking sent again after a lost reply (it's saved once).
- **The page in Chromium,** also at a phone's width and in other time zones: two people rewording at once, dialogs that are open while the data changes, and tabs left open past midnight.

### For the owner to decide
Each of these was seen, and is as NOTES.md says, but could hurt a user. The worst is first.
1. **A disabled editor can get back in.** An editor invites their own private address as an editor, under a colleague's name, and is then disabled. The link still works, and makes them an editor again. Should disabling or demoting an editor end their open invitations?
2. **One change under a fast clock stops the calendar.** On 1 March 2027 the server's clock is a year fast, an editor changes the time zone, and the clock is put right. Today stays 29 February 2028, so that year can't be booked and its campaigns have all ended. Any booking saves the date too, and nothing in the app undoes it.
3. **A wrong time zone can't be taken back that day.** At 11:00 UTC on 1 March an editor picks Pacific/Kiritimati, and at once goes back to UTC. Today stays 2 March, and a campaign whose last day is 1 March has ended and can't be canceled.
4. **A withdrawal can leave a running campaign with nothing to run.** Spring, 10 to 16 March, got Asia on every day and Europe only on the 10th. On the 12th it's withdrawn from Asia. That's allowed with no warning, and its page says "Running" and "Everyone in Europe", with gaps from the 11th on, though it holds no day that's left. The ticket says to refuse "the last region that it reaches". Should a region whose days have all passed count?
5. **A clock that's set back erases days that ran.** A campaign runs from 1 March, and nothing else changes. On the 4th the clock goes back three days, and it's withdrawn from Asia. Asia's figures for 1 to 3 March go from 30 to 0.
6. **Rewording rewrites the past.** After a new headline on 4 March, the preview for 2 March shows it, and the one that ran is gone.

NOTES.md's open question, on the days that a withdrawn campaign has already run, is still open.

### Smaller things on the page
- Searching Campaigns for "Asia" lists a campaign in "all regions except Asia", and leaves out one in "all regions". It searches the words, and not the audience.
- While a marketer names a week's booking by the first offer, someone sells out one of its days. The dialog says "The rest of this audience has just been booked", though the second offer behind it has 72 of the 84 visitor-days.
- On a phone 390 pixels wide, a campaign named `spring_sale_2027_homepage_takeover` makes its page scroll sideways, since its heading doesn't wrap.
- A request's dates, share and audience are lost on a reload, or on going to the calendar and back.
