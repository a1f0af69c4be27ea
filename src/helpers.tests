// What the scenes share. Each scene starts on Monday, March 1, 2027.
import calls { Edit, ExportCall, Seen }
import time
import server/scenarios { TestClient }
import ../share/audience { Customer, Device, Segment }
import ../share/banner { Banner, CampaignName }
import ../share/region { RegionId }
import ./account { signed_in }
import ./capacity { Percent }
import ./people { invited }
import ./regions
import ./requests { Offer, Request }
import ./calendar
import ./campaigns { Details }
import ./quote { Quote }

pub const europe = 1
pub const asia = 2
pub const americas = 3

// Lists those three regions, and returns two marketers, Ann and Bo.
pub fn open_office() -> (TestClient, TestClient) {
  editor = signed_in("editor")
  for name in ["Europe", "Asia", "Americas"] { editor.send(Server.regions.add(name)) }
  (invited("ann", :marketer).0, invited("bo", :marketer).0)
}

pub fn in_march(day: Int) -> time.Date { time.Date { year: 2027, month: 3, day } }

// A request for some days in March 2027.
pub fn march(
  first: Int,
  last: Int,
  percent: Percent,
  region_ids: List<RegionId>,
  devices: List<Device> = [:desktop, :tablet, :phone],
  customers: List<Customer> = [:new, :returning],
) -> Request {
  segment = Segment { regions: region_ids, devices, customers }
  Request { first: in_march(first), last: in_march(last), percent, segment }
}

// Fails with the reason if the request can't be booked.
pub fn quoted(marketer: TestClient, request: Request) -> Quote {
  match marketer.send(Server.quote.for_request(request)) {
    :quoted(answer) => answer
    :unbookable(reason) => fail calls.invalid(reason)
  }
}

pub fn offer_for(marketer: TestClient, request: Request) -> Offer {
  quoted(marketer, request).offer
}

pub fn accepting(offer: Offer, name: CampaignName = "Sale") -> ExportCall<Text> {
  Server.requests.book(Seen.of(offer), Banner { name, headline: "{name} is here" })
}

// Books whatever is offered for a request, and returns the campaign's id.
pub fn book(marketer: TestClient, name: CampaignName, request: Request) -> Text {
  marketer.send(accepting(offer_for(marketer, request), name))
}

pub fn second_offer_for(marketer: TestClient, request: Request) -> Offer {
  quoted(marketer, request).second_offer else panic("there's only one offer")
}

pub fn book_around(marketer: TestClient, name: CampaignName, request: Request) -> Text {
  marketer.send(accepting(second_offer_for(marketer, request), name))
}

// Flash sells out Europe on one day of Spring.
pub fn flash() -> Request { march(12, 12, 100, [europe]) }

pub fn spring() -> Request { march(10, 16, 40, [europe, asia]) }

// The calendar's figures for a region on some days in March, which are Spring's by default.
pub fn figures(user: TestClient, region: RegionId, first: Int = 10, last: Int = 16) -> List<Int> {
  month = user.send(Server.calendar.month(in_march(1).year_month(), region, none, none))
  month.regions[0].days[first - 1..last].map(it => it.percent)
}

pub fn europe_figures(user: TestClient) -> List<Int> { figures(user, europe) }

pub fn details_of(user: TestClient, id: Str) -> Details { user.send(Server.campaigns.details(id)) }

// The number of kinds of visitor that a request would be offered.
pub fn free_kinds(marketer: TestClient, request: Request) -> Int {
  offer_for(marketer, request).audience.size
}

pub fn cancel_as(user: TestClient, id: Str) {
  shown = copy user.send(Server.campaigns.details(id)).summary.banner
  user.send(Server.campaigns.cancel(id, Seen.of(shown), ""))
}

pub fn reword_as(user: TestClient, id: Str, was: Banner) {
  _ = user.send(Server.campaigns.reword(id, Edit.of(was, Banner { ..was, headline: "New words" })))
}
