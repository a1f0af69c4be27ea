// The helpers that scenes in more than one file use. Each scene starts on Monday, March 1, 2027.
//
// `Server.FILE.NAME(…)` makes the call that the page would. A client's `send` sends it and returns
// the result, or fails as it would on the page. `post_call` returns the whole reply.
import calls { Edit, ExportCall, Seen }
import tasks
import test_tabs { BrowserTab, css }
import time
import server/scenarios {
  Call, Checkpoint, Reply, TestClient, anonymous, as_user, becomes_true, checkpoint, last_as_reply,
  wait,
}
import ../share/audience { Customer, Device, Segment }
import ../share/banner { Banner, CampaignName }
import ../share/joining { anyone_may_join }
import ../share/region { RegionId }
import ../share/visitor_days { VisitorDays }
import ./account
import ./calendar
import ./campaigns { Details }
import ./capacity { Percent }
import ./gaps
import ./people
import ./quote { Quote }
import ./regions
import ./requests { Offer, Request }
import ./reset
import ./roles { Role }
import ./time_zone
import ./withdrawals

// ## Accounts

// The settings in `play` add an editor, who is `signed_in("editor")`.
pub fn signed_in(name: Str) -> TestClient {
  signing_in = Server.account.sign_in("{name}@example.com", "a-password")
  as_user(name).with_login(anonymous().post_call(signing_in))
}

pub fn sign_in_by_form(tab: BrowserTab, name: Str, password: Str) {
  tab.type("Email", "{name}@example.com")
  tab.type("Password", password)
  tab.click("Sign in")
}

// Returns someone who has accepted the editor's invitation, and their account's id.
pub fn invited(name: Str, role: Role = :viewer) -> (TestClient, Text) {
  editor = signed_in("editor")
  accept_invitation(invite_as(editor, name, role))
  (signed_in(name), id_of(editor, name))
}

// Returns the code in the link that they're mailed. Their address is their name, unless `mailbox`
// gives another.
pub fn invite_as(sender: TestClient, name: Str, role: Role, mailbox: Str? = none) -> Text {
  (to, since) = (mailbox else name, checkpoint())
  sender.send(Server.people.invite(name, "{to}@example.com", role))
  mailed_code(to, since)
}

pub fn accept_invitation(code: Str) {
  anonymous().send(Server.reset.set_password(code, "a-password"))
}

pub fn id_of(editor: TestClient, name: Str) -> Text {
  everyone = editor.send(Server.people.list())
  copy (everyone.first_where(it => it.email == "{name}@example.com") else panic("not listed")).id
}

// Returns a new viewer, who joins in whichever way share/joining.stet allows.
pub fn joined(name: Str) -> TestClient {
  if not anyone_may_join { return invited(name).0 }
  since = checkpoint()
  _ = post_join(name, none)
  as_user(name).with_login(post_join(name, mailed_code(name, since)))
}

pub fn post_join(name: Str, code: Text?) -> Reply {
  anonymous().post_call(Server.account.join(name, "{name}@example.com", "a-password", code))
}

// Returns the code in the newest mail to them, which starts with that or with a link that ends in
// it.
pub fn mailed_code(name: Str, since: Checkpoint) -> Text {
  to_them: Text = "MAIL {name.lower_ascii()}@example.com"
  expect becomes_true(20s, () => not since.outgoing_calls(to_them).is_empty())
  line = copy last_as_reply(since.outgoing_calls(to_them)).body.lines()[0]
  Text(line.cut('#').1 else line)
}

// ## The office

pub const europe = 1
pub const asia = 2
pub const americas = 3

// Lists those three regions, and returns two marketers, Ann and Bo.
pub fn open_office() -> (TestClient, TestClient) {
  editor = signed_in("editor")
  for name in ["Europe", "Asia", "Americas"] { editor.send(Server.regions.add(name)) }
  (invited("ann", :marketer).0, invited("bo", :marketer).0)
}

pub fn set_time_zone(zone: Text) {
  editor = signed_in("editor")
  _ = editor.send(Server.time_zone.set(Edit.of(editor.send(Server.time_zone.current()), zone)))
}

// ## Requests

pub fn in_march(day: Int) -> time.Date { time.Date { year: 2027, month: 3, day } }

// A request for some days in March 2027.
pub fn march(
  first: Int,
  last: Int,
  percent: Percent,
  region_ids: List<RegionId>,
  devices: List<Device> = [:desktop, :tablet, :phone],
  customers: List<Customer> = [:new, :returning],
) -> Request {
  segment = Segment { regions: region_ids, devices, customers }
  Request { first: in_march(first), last: in_march(last), percent, segment }
}

// Flash sells out Europe on one day of Spring.
pub fn flash() -> Request { march(12, 12, 100, [europe]) }

pub fn spring() -> Request { march(10, 16, 40, [europe, asia]) }

// ## Booking

// Fails with the reason if the request can't be booked.
pub fn quoted(marketer: TestClient, request: Request) -> Quote {
  match marketer.send(Server.quote.for_request(request)) {
    :quoted(quote) => quote
    :unbookable(reason) => fail calls.invalid(reason)
  }
}

pub fn offer_for(marketer: TestClient, request: Request) -> Offer {
  quoted(marketer, request).offer
}

// The number of kinds of visitor that a request would be offered.
pub fn free_kinds(marketer: TestClient, request: Request) -> Int {
  offer_for(marketer, request).audience.size
}

pub fn accepting(offer: Offer, name: CampaignName = "Sale") -> ExportCall<Text> {
  Server.requests.book(Seen.of(offer), Banner { name, headline: "{name} is here" })
}

// Books whatever is offered for a request, and returns the campaign's id.
pub fn book(marketer: TestClient, name: CampaignName, request: Request) -> Text {
  marketer.send(accepting(offer_for(marketer, request), name))
}

pub fn second_offer_for(marketer: TestClient, request: Request) -> Offer {
  quoted(marketer, request).second_offer else panic("there's only one offer")
}

pub fn book_around(marketer: TestClient, name: CampaignName, request: Request) -> Text {
  marketer.send(accepting(second_offer_for(marketer, request), name))
}

// Chooses an offer on the Book screen by its button, and fills in the dialog without sending it.
pub fn name_it(tab: BrowserTab, button: Str, name: Str = "Sale") {
  tab.click(button)
  tab.type("Campaign name", name)
  tab.type("Headline", "Half price")
}

// Books Spring around March 12, which is sold out in some regions, and then frees that day.
pub fn spring_with_free_gaps(
  owner: TestClient,
  rival: TestClient,
  sold_out: List<RegionId>,
) -> Text {
  in_the_way = book(rival, "Flash", march(12, 12, 100, sold_out))
  id = book_around(owner, "Spring", spring())
  cancel_as(rival, in_the_way)
  id
}

// ## Changing a campaign

pub fn cancel_as(user: TestClient, id: Str) {
  shown = copy details_of(user, id).summary.banner
  user.send(Server.campaigns.cancel(id, Seen.of(shown), ""))
}

pub fn reword_as(user: TestClient, id: Str, was: Banner) {
  _ = user.send(Server.campaigns.reword(id, Edit.of(was, Banner { ..was, headline: "New words" })))
}

pub fn fill_as(user: TestClient, id: Str, shown: VisitorDays) {
  user.send(Server.gaps.fill(id, Seen.of(shown)))
}

pub fn withdraw_as(user: TestClient, id: Str, region: RegionId) {
  user.send(Server.withdrawals.withdraw(id, region))
}

// ## Races

// Sends calls that `new_call` made, all at once, and returns their replies. The scene is played
// several times, with the calls in different orders.
pub fn race(racers: [Call]) -> List<Reply> {
  simulate(only: [], () => tasks.map_index(racers.size, i => racers[i].send()))
}

pub fn is_success(reply: Reply) -> Bool { reply.status() < 300 }

// Expects one of two replies to succeed and the other to give `refusal`, and returns which won.
pub fn only_winner(replies: [Reply], refusal: Str) -> Int {
  expect replies.count(is_success) == 1
  expect replies.count(reply => reply.contains(refusal)) == 1
  if is_success(replies[0]) { 0 } else { 1 }
}

// ## Reading back

// The calendar's figures for a region on some days in March, which are Spring's by default.
pub fn figures(user: TestClient, region: RegionId, first: Int = 10, last: Int = 16) -> List<Int> {
  month = user.send(Server.calendar.month(in_march(1).year_month(), region, none, none))
  month.regions[0].days[first - 1..last].map(it => it.percent)
}

pub fn details_of(user: TestClient, id: Str) -> Details { user.send(Server.campaigns.details(id)) }

pub fn free_gaps(user: TestClient, id: Str) -> VisitorDays { details_of(user, id).free_gaps }

// The campaigns and shares that the Preview screen lists.
pub fn mix_on(tab: BrowserTab) -> Text { tab.texts(css(".list .named, .list strong")).join(" ") }

// Returns the names of the campaigns that a search of Campaigns lists, in alphabetical order.
pub fn found_by(tab: BrowserTab, search: Str) -> List<Text> {
  tab.type(css("input[type=search]"), search)
  wait(1s)
  tab.texts(css("tbody .row-link")).sorted()
}

// Expects that someone has been sent just one mail, and returns its lines that aren't blank.
pub fn only_mail_to(name: Str, since: Checkpoint) -> List<Text> {
  sent = since.outgoing_calls("MAIL {name}@example.com")
  expect sent.size == 1
  last_as_reply(sent).body.lines().filter(line => not line.is_blank()).map(line => Text(line))
}

// What the Regions screen says under each region that has a note.
pub fn booking_notes(tab: BrowserTab) -> List<Text> {
  tab.texts(css(".list li:has(.still-booked) :is(strong, .still-booked > *)"))
}

pub fn note_until(region: Str, day: Int) -> List<Text> {
  [
    region,
    "Still booked until Mar {day}, 2027",
    "A region that overlaps it could be oversold until then.",
  ]
}
