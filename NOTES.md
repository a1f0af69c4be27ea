# Notes
README.md explains the words *kind of visitor*, *visitor-day*, *offer* and *gap*.

## Rules that always hold
1. No kind of visitor is ever booked beyond 100% on any day, even when two marketers book together.
2. The offered and refused audiences never overlap, and together they equal the request. On each requested day, so do those whom the second offer includes and leaves out.
3. The first offer refuses a kind of visitor only if the request would take them past 100% on one of its days. The second leaves them out on just those days. Neither lowers the share.
4. A marketer who accepts an offer or fills gaps gets exactly the visitor-days that they were shown. Showing them reserves nothing, so if what's free has shrunk or grown meanwhile, the marketer gets nothing and is shown what's free now.
5. Nobody books or cancels in someone else's name. A campaign is never removed, its owner, dates, share and request never change, and a canceled one stays canceled.
6. Days that have passed are never booked or freed, and no change of time zone brings one back. A clock that's set back can, as "Dates" says below.
7. A campaign holds nothing outside its request or in a gap. It gains visitor-days only when its gaps are filled, and loses them only when it's canceled or withdrawn from their region. Only filling and withdrawing change its audience.
8. A withdrawal frees one region from today on and for good, so the campaign never gains a visitor-day there again. It changes nothing else about the campaign, and no other campaign. It never takes the last region in the campaign's audience, or the last visitor-days that it holds from today on. Gaps count for neither, even free ones, and the owner is told to cancel instead.
9. Nobody joins by an invitation whose latest sender has since been disabled or demoted. That withdraws it in the same step, whatever its role, and enabling or promoting them brings none back. README.md gives the two limits of this rule.
10. The Book page never goes on showing an offer for a request that can't be booked, as when one of its regions is retired, its first day passes or its marketer is made a viewer. The reason replaces the offers and free shares, and the naming dialog closes. The request stays, and its current offer appears if it can be booked again.
11. Each person may do only what this table allows. Nobody but its owner withdraws a campaign or fills its gaps, not even an editor.

| Who | May |
|-|-|
| Someone who isn't signed in | See nothing, and join only by invitation |
| A viewer, who is anyone on staff | See the calendar and every campaign, and preview any kind of visitor on any date. Reword, cancel or withdraw a campaign that they own |
| A marketer | Also book campaigns, and fill the gaps in their own |
| An editor, of whom there can be several, with nobody above them | Also list the regions, set the time zone, reword or cancel any campaign, invite people, give roles, disable accounts and see email addresses |

## Other rules
### Requests
- A share is a whole number from 1 to 100.
- A booking includes its first and last days, starts today or later, and lasts at most 366 days.
- The second offer is made only if a refused kind of visitor has room on some requested day.
- The days listed under an oversold group are those on which any of that group is oversold. Later dates are suggested only if they end within 366 days of the requested start.

### Campaigns
- There's no limit on campaigns, and no archive.
- A campaign's dates and status are those of its request, even if it reaches nobody on its first or last day. Its audience is everyone it reaches on any day. Its audience and its gaps leave out the regions from which it's withdrawn.
- A campaign that's canceled or has ended can't be reworded, canceled, filled or withdrawn.
- Canceling frees today and every later day. The campaign's audience and gaps are still listed.
- When an editor cancels someone else's campaign, its owner is mailed, with any reason, unless their account is disabled. Everyone on staff can read that reason. A withdrawal mails nobody.
- A gap can be filled if it's today or later, outside retired regions, and has room for the full share. All such gaps are filled in one step, and never automatically. A gap gives no priority over other bookings.
- A campaign can be withdrawn, once, from any region that it asked for, even one that's retired or in which it got nothing. A withdrawal that frees nothing is allowed even if nothing is left to run.

### Dates
- The whole company has one "today", in the time zone that an editor chooses. It's UTC until they do. If they choose one where it's still an earlier date, today lasts until it ends there.
- The date is saved only when a campaign or the time zone changes. If the server's clock is set back, the days since then reopen, and a cancellation or a withdrawal can erase days on which its campaign ran.
- Nobody can turn the saved date back. A zone where it's already tomorrow ends today for good, and a date that's saved from a fast clock stays until the real one catches up.

### Regions
- There are at most 50 regions, and no two have the same name, counting retired ones. Names are compared without their capitals, their invisible characters or the spaces at their ends, and a run of spaces of any kind counts as one. Any other difference makes another name, so "North America" and "NorthAmerica" can both be listed.
- A campaign never reaches a region that was listed after it was booked. A region that's renamed keeps its campaigns, which then give its new name.
- A region is retired and never deleted, and then takes no new bookings. An audience is only said to be in "all regions" if it's in the retired ones too.
- A gap doesn't keep a retired region "still booked".

### The calendar, the preview and the search
- The calendar's figure for a region is that of its most booked kind of visitor, among those that the filters leave.
- A campaign's bar tells apart the days on which it reaches all, some or none of its whole audience. The filters only choose which bars are drawn, by that audience, so a campaign has a bar even in a month that it misses entirely. A region from which it's withdrawn shows its bar only in the months in which it ran there.
- A past day's preview shows each campaign's latest wording, and the dates that were booked even if it was canceled partway.
- Searching Campaigns for a region's name finds every campaign whose audience includes that region, retired or not, and no other, unless the campaign's name or owner matches. "Europe" doesn't mean "Western Europe". Other words beside the name narrow the search.
- A search for just the start of a word in regions' names, such as "West", finds the campaigns in any of them. But if that's also found in a device, a customer, or some campaign's name, owner, share, status or first day, it's an ordinary search of the table's words.

### Accounts
- An invitation works for a week. After that its guest is still listed as invited, and can be invited again.
