# Notes

## Open questions
The brief leaves these open. Each says what the app does until the owner decides otherwise.
- **Should a kind of visitor who is oversold on only some days be offered for the other days?** No. The brief splits the audience and not the dates, so they're refused for the whole booking.
- **Does "all regions" include a region that's listed later?** No. A campaign reaches the regions that were listed when it was booked.
- **Can there be more than one editor?** Yes, so that one who leaves can be replaced. Editors also manage the accounts, and there's nobody above them.
- **Should anyone be able to turn the date back?** No, since that would break rule 7. So an editor who chooses a zone where it's already tomorrow ends today for good. And if a campaign or the zone is changed while the server's clock is days ahead, that date stays until the real one catches up, or an earlier backup is restored. Until then the skipped days can't be booked, and a campaign that ends in them can't be canceled.
- **Should the date be saved every day?** No, so a clock that's set back reopens the days since a campaign or the zone last changed, and a cancellation then erases days on which its campaign ran. Saving it daily would close that gap in rule 7, but would make every fast clock final.
- **Should disabling or demoting an editor withdraw the invitations that they sent?** No. Their links work for a week, so an editor who has invited another address of their own can come back as an editor. Withdrawing them would also cut off the colleagues whom they invited, and wouldn't remove an account that had already accepted.
- **Should a past day's preview keep the wording that ran on it?** No. It shows each campaign's latest wording, and the dates that were booked even if it was canceled partway. Nothing on a screen says who reworded a campaign, or what it said before.
- **Should there be a limit on campaigns, or an archive?** No. Every one is kept, even if it's canceled, and each booking and most screens read them all. So a marketer with a script can slow the app for everyone, and in the end fill its memory.

## Rules that always hold
A *kind of visitor* is one region, one device (desktop, tablet or phone), and either a new or a returning customer.

1. No kind of visitor is ever booked beyond 100% on any day, even when two marketers book together.
2. The offered and refused audiences never overlap, and together they equal the request.
3. A kind of visitor is refused only if the request would take them past 100% on one of its days.
4. A marketer gets exactly the audience that they were offered, or else nothing is booked.
5. Only its owner or an editor may cancel a campaign, or change its wording.
6. Nobody books or cancels in someone else's name. A campaign's owner, dates, share and audience never change, and a canceled one stays canceled.
7. Days that have passed are never booked or freed, and no change of time zone brings one back. A clock that's set back can, as the open questions say.
8. Each person may do only what their role allows:

| Who | May |
|-|-|
| Someone who isn't signed in | See nothing. Nobody can join without an invitation |
| A viewer, who is anyone on staff | See the calendar and every campaign, and preview any kind of visitor on any date |
| A marketer | Also book campaigns, and reword or cancel their own |
| An editor | Also list the regions, set the time zone, reword or cancel any campaign, invite people, give roles and see email addresses |

## Other rules
- A share is a whole number from 1 to 100. What nobody has booked goes to the company's default banner.
- A booking includes its first and last days, starts today or later, and lasts at most 366 days.
- The whole company has one "today", in the time zone that an editor chooses. It's UTC until they do. If they choose one where it's still an earlier date, today lasts until it ends there.
- If the server's clock is set back, today goes back no further than the day on which a campaign or the time zone last changed.
- Canceling frees today and every later day. The days that a campaign has already run stay on the calendar. One that has ended can't be canceled.
- When an editor cancels someone else's campaign, its owner is mailed the reason, unless their account is disabled. Everyone on staff can read that reason.
- An offer holds nothing. If it has shrunk or grown by the time it's accepted, the marketer is shown the new one.
- The days listed under an oversold group are those on which any of that group is oversold. Later dates are suggested only if they end within 366 days of the requested start.
- The calendar's figure for a region is that of its most booked kind of visitor, among those that the filters leave.
- An owner who has been made a viewer can still reword and cancel their campaigns.
- There are at most 50 regions, and no two have the same name, counting retired ones. Names are compared without their capitals, their invisible characters or the spaces at their ends, and a run of spaces of any kind counts as one. Any other difference makes another name, so "North America" and "NorthAmerica" can both be listed.
- A region is retired and never deleted. It then takes no new bookings, and the campaigns that already reach it run on. So an audience is only said to be in "all regions" if it's in the retired ones too.
