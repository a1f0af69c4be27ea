# Notes

## Rules that always hold
A *kind of visitor* is one region, one device (desktop, tablet or phone), and either a new or a returning customer. A *visitor-day* is one kind of visitor on one day. A *gap* is a visitor-day that a campaign asked for and didn't get, by either offer, unless it has been withdrawn from that region.

1. No kind of visitor is ever booked beyond 100% on any day, even when two marketers book together.
2. The offered and refused audiences never overlap, and together they equal the request. On each requested day, so do those whom the second offer includes and leaves out.
3. The first offer refuses a kind of visitor only if the request would take them past 100% on one of its days. The second leaves them out on just those days. Neither lowers the share.
4. A marketer who accepts an offer or fills gaps gets exactly the visitor-days that they were shown, or else nothing.
5. Only its owner or an editor may cancel a campaign, or change its wording. Only its owner, while a marketer or an editor, may fill its gaps. Only its owner, in any role, may withdraw it from a region.
6. Nobody books or cancels in someone else's name. A campaign's owner, dates, share and request never change, and a canceled one stays canceled. Its audience changes only when its gaps are filled, or it's withdrawn from a region.
7. Days that have passed are never booked or freed, and no change of time zone brings one back. A clock that's set back can, within the limit below.
8. A campaign never holds a visitor-day outside its request, never gains one that has passed, and loses one only by being canceled, or withdrawn from that region. It holds nothing in a gap.
9. Withdrawing changes nothing that the campaign holds in other regions, and no other campaign. It never takes away a campaign's last visitor-days from today on.
10. A withdrawal is never undone, and a campaign never gains a visitor-day in a region from which it was withdrawn.
11. Nobody joins by an invitation whose sender has since been disabled or demoted, unless it was sent before senders were saved.
12. The Book page doesn't go on showing an offer for a request that can't be booked.
13. Each person may do only what their role allows:

| Who | May |
|-|-|
| Someone who isn't signed in | See nothing. Nobody can join without an invitation |
| A viewer, who is anyone on staff | See the calendar and every campaign, and preview any kind of visitor on any date |
| A marketer | Also book campaigns, and reword, cancel, withdraw or fill the gaps of their own |
| An editor | Also list the regions, set the time zone, reword or cancel any campaign, invite people, give roles and see email addresses |

## Other rules
- A share is a whole number from 1 to 100. What nobody has booked goes to the company's default banner.
- A booking includes its first and last days, starts today or later, and lasts at most 366 days.
- The whole company has one "today", in the time zone that an editor chooses. It's UTC until they do. If they choose one where it's still an earlier date, today lasts until it ends there.
- The date is saved only when a campaign or the time zone changes. If the server's clock is set back, the days since then reopen, and a cancellation or a withdrawal can erase days on which its campaign ran.
- Nobody can turn the saved date back. A zone where it's already tomorrow ends today for good, and a date that's saved from a fast clock stays until the real one catches up.
- Canceling frees today and every later day. The days that a campaign has already run stay on the calendar. One that has ended can't be canceled.
- When an editor cancels someone else's campaign, its owner is mailed the reason, unless their account is disabled. Everyone on staff can read that reason.
- A past day's preview shows each campaign's latest wording, and the dates that were booked even if it was canceled partway.
- There's no limit on campaigns, and no archive. Every one is kept, even if it's canceled.
- The second offer, "Book around the clashes", is made only if a refused kind of visitor has room on some requested day.
- An offer holds nothing. If it has shrunk or grown by the time it's accepted, the marketer is shown the new one. The same goes for the gaps that are shown as free.
- If an open request can't be booked any more, as when one of its regions is retired, its first day passes or its marketer is made a viewer, the reason replaces its offers and free shares, and its naming dialog closes. The request stays, and its current offer appears if it becomes bookable again.
- A campaign's dates and status are those of its request, even if it reaches nobody on its first or last day. Its audience is everyone it reaches on any day, outside the regions from which it's withdrawn. Canceling changes neither its audience nor its list of gaps.
- A gap can be filled if it's today or later, outside retired regions, and has room for the full share, and its campaign is neither canceled nor ended. All such gaps are filled in one step, and never automatically. A gap gives no priority over other bookings.
- A campaign that's neither canceled nor ended can be withdrawn from any region that was asked for, even one that's retired or in which it got nothing. That frees the region from today on, and the days that it has already run there stay. Its dates, share, wording and status stay as they are, and nobody is mailed.
- A withdrawal is refused if the region wasn't asked for, is already withdrawn, is the last in the campaign's audience, or has the last visitor-days that the campaign holds from today on. For those last two, the owner is told to cancel instead. Gaps count for neither, even free ones. A withdrawal that frees nothing is allowed even if nothing is left to run, so long as another region is in the audience.
- The days listed under an oversold group are those on which any of that group is oversold. Later dates are suggested only if they end within 366 days of the requested start.
- The calendar's figure for a region is that of its most booked kind of visitor, among those that the filters leave.
- A campaign's bar tells apart the days on which it reaches all, some or none of its whole audience. The filters only choose which bars are drawn, by that audience, so a campaign has a bar even in a month that it misses entirely. A region from which it's withdrawn shows its bar only in the months in which it ran there.
- An owner who has been made a viewer can still reword and cancel their campaigns, and withdraw them from regions.
- There can be several editors. They manage the accounts, and there's nobody above them.
- An invitation works for a week. Disabling or demoting an editor withdraws, in the same step, every invitation of theirs that hasn't been accepted, whatever its role. Enabling or promoting them brings none back. If an address was invited more than once, the latest sender counts.
- A campaign never reaches a region that was listed after it was booked.
- There are at most 50 regions, and no two have the same name, counting retired ones. Names are compared without their capitals, their invisible characters or the spaces at their ends, and a run of spaces of any kind counts as one. Any other difference makes another name, so "North America" and "NorthAmerica" can both be listed.
- A region is retired and never deleted. It then takes no new bookings, and the campaigns that already reach it run on. So an audience is only said to be in "all regions" if it's in the retired ones too.
- Under Regions, a retired region in which any campaign holds a day from today on gives the last such day, and warns that an overlapping region could be oversold until then. Gaps don't count. It's only a warning, and limits no booking.
- Searching Campaigns for a region's name finds every campaign whose audience includes that region, retired or not, and no other, unless the campaign's name or owner matches. "Europe" doesn't mean "Western Europe". Other words beside the name narrow the search.
- A search for just the start of a word in regions' names, such as "West", finds the campaigns in any of them. But if that's also found in a device, a customer, or some campaign's name, owner, share, status or first day, it's an ordinary search of the table's words.
