// These tests break each rule on purpose. The mutations never do, so nothing else would notice if a
// rule were weakened or removed.
import ./capacity { Percent, phone, tablet }

// Ann has 60% of one kind of visitor, from five days ago until five days from now. She
// canceled another campaign yesterday. A third has a gap yesterday, today and tomorrow, and Bo has
// taken tomorrow's. A fourth was in regions 2, 3 and 4, and she withdrew it from 2 yesterday.
fn sample_state() -> State {
  var sample = State { reached_day: -1 }
  sample.campaigns.insert("sale", campaign_of("ann", 60, first: -5, id: "sale"))
  sample.campaigns.insert("dropped", campaign_of("ann", 10, id: "dropped"))
  sample.cancel("dropped", canceled_on(-1))
  sample.campaigns.insert("patchy", patchy([-1, 0, 1]))
  sample.campaigns.insert("flash", Campaign {
    ..campaign_of("bo", 100, id: "flash"),
    booking: Booking {
      period: Period { first: 1, last: 1 },
      percent: 100,
      audience: Set.of([tablet]),
    },
  })

  sample.campaigns.insert("tour", tour().withdrawn_from(2, -1))
  sample.regions.insert(1, Region { id: 1, name: "Europe" })
  sample
}

fn campaign_of(owner_id: Str, percent: Percent, first: Int = 5, id: Str = "new") -> Campaign {
  audience = Set.of([Visitor { region: 1, device: :phone, customer: :new }])
  Campaign {
    id,
    owner_id,
    banner: Banner { name: "Sale", headline: "Half price" },
    booking: Booking { period: Period { first, last: first + 10 }, percent, audience },
    refused: Set(),
  }
}

// Ann's campaign for another kind of visitor, which misses these days.
fn patchy(missed: [Int]) -> Campaign {
  whole = campaign_of("ann", 60, first: -5, id: "patchy")
  wanted = whole.booking.only_for(Set.of([tablet]))
  days = VisitorDays.of(wanted.audience, _ => Days.among(wanted.period, day => missed.has(day)))
  Campaign { ..whole, booking: wanted.without(days) }
}

fn tour() -> Campaign {
  whole = campaign_of("ann", 60, first: -5, id: "tour")
  audience = Set.of([2, 3, 4].map(region => Visitor { ..phone, region }))
  Campaign { ..whole, booking: whole.booking.only_for(audience) }
}

// Returns the first rule that this user would break by making this edit to the sample, on day 0.
fn broken_rule(user_id: Str, role: Role, make_edit: fn(edit State)) -> Text? {
  before = sample_state()
  var after = copy before, tx = saved_state.fake_tx(user_id, Moment.epoch(), role.rank())
  make_edit(edit after)
  saved_state.run_rules(before, after, edit tx)
  tx.broken_rule.map(it => Text("{it.text()}"))
}

fn canceled_on(day: Day, by_id: Str = "ann") -> Cancellation {
  Cancellation { by_id, day, reason: "" }
}

test "no kind of visitor is booked beyond 100% on any day" {
  rule = "no kind of visitor is booked beyond 100% on any day"
  expect broken_rule("bo", :marketer, db => db.campaigns.put("new", campaign_of("bo", 40))) is none
  expect broken_rule("bo", :marketer, db => db.campaigns.put("new", campaign_of("bo", 41))) == rule
  expect broken_rule("ann", :marketer, db => db.campaigns.put("patchy", patchy([-1]))) == rule
}

// ## Accounts

test "only an editor can set someone else's name" {
  rule = "only an editor can set someone else's name"
  expect broken_rule("ann", :viewer, db => db.names.put("ann", "Ann")) is none
  expect broken_rule("bo", :marketer, db => db.names.put("ann", "Ann")) == rule
  expect broken_rule("bo", :editor, db => db.names.put("ann", "Ann")) is none
}

test "an open invitation's sender is an editor who isn't disabled" {
  rule = "an open invitation's sender is an editor who isn't disabled"
  expect broken_rule("ed", :editor, db => db.senders.put("pat", "nobody")) == rule
}

// ## Regions

test "only an editor lists regions, and none is removed" {
  rule = "only an editor lists regions, and none is removed"
  asia = Region { id: each(1, 2), name: "Asia" }
  expect broken_rule("ed", :editor, db => db.regions.put(asia.id, asia)) is none
  expect broken_rule("ann", :marketer, db => db.regions.put(asia.id, asia)) == rule
  expect broken_rule("ed", :editor, db => db.regions.remove(1)) == rule
}

test "a region is saved under its id, which never changes" {
  rule = "a region is saved under its id, which never changes"
  (key, asia) = (each(1, 2), Region { id: 3, name: "Asia" })
  expect broken_rule("ed", :editor, db => db.regions.put(key, asia)) == rule
}

// ## Dates

test "only an editor sets the time zone" {
  rule = "only an editor sets the time zone"
  expect broken_rule("ed", :editor, db => { db.time_zone = "Asia/Tokyo" }) is none
  expect broken_rule("ann", :marketer, db => { db.time_zone = "Asia/Tokyo" }) == rule
}

test "the saved date never goes back, or skips ahead of today" {
  rule = "the saved date never goes back, or skips ahead of today"
  expect broken_rule("ann", :marketer, db => { db.reached_day = 0 }) is none
  expect broken_rule("ed", :editor, db => { db.reached_day = -2 }) == rule
  expect broken_rule("ed", :editor, db => { db.reached_day = 1 }) == rule
}

// ## Any change to a campaign

test "only its owner or an editor changes a campaign" {
  rule = "only its owner or an editor changes a campaign"
  expect broken_rule("ann", :marketer, db => db.cancel("sale", canceled_on(0))) is none
  expect broken_rule("ed", :editor, db => db.cancel("sale", canceled_on(0, "ed"))) is none
  expect broken_rule("bo", :marketer, db => db.cancel("sale", canceled_on(0, "bo"))) == rule
  defaced = Banner { name: "Sale", headline: "Full price" }
  expect broken_rule("bo", :marketer, db => db.set_banner("sale", defaced)) == rule
}

test "a campaign keeps its terms, and is canceled only once" {
  rule = "a campaign keeps its terms, and is canceled only once"
  expect broken_rule("ed", :editor, db => db.campaigns.remove("sale")) == rule
  changed = each(
    campaign_of("ed", 60, first: -5, id: "sale"),
    campaign_of("ann", 61, first: -5, id: "sale"),
  )
  expect broken_rule("ed", :editor, db => db.campaigns.put("sale", changed)) == rule
  widened = Campaign { ..patchy([-1, 0, 1]), refused: Set.of([phone]) }
  expect broken_rule("ann", :marketer, db => db.campaigns.put("patchy", widened)) == rule
  revived = campaign_of("ann", 10, id: "dropped")
  expect broken_rule("ed", :editor, db => db.campaigns.put("dropped", revived)) == rule
  expect broken_rule("ed", :editor, db => db.cancel("dropped", canceled_on(0, "ed"))) == rule
}

test "a campaign is saved under its id, which never changes" {
  rule = "a campaign is saved under its id, which never changes"
  expect broken_rule("bo", :marketer, db => db.campaigns.put("other", campaign_of("bo", 1))) == rule
  renamed = campaign_of("ann", 60, first: -5)
  expect broken_rule("ann", :marketer, db => db.campaigns.put("sale", renamed)) == rule
}

// ## Booking

test "only a marketer books, and in their own name" {
  rule = "only a marketer books, and in their own name"
  expect broken_rule("bo", :marketer, db => db.campaigns.put("new", campaign_of("bo", 1))) is none
  expect broken_rule("bo", :viewer, db => db.campaigns.put("new", campaign_of("bo", 1))) == rule
  expect broken_rule("ed", :editor, db => db.campaigns.put("new", campaign_of("bo", 1))) == rule
}

test "a booking starts today or later" {
  rule = "a booking starts today or later"
  expect broken_rule("bo", :marketer, db => db.campaigns.put("new", campaign_of("bo", 1, first: 0)))
    is none
  backdated = campaign_of("bo", 1, first: -1)
  expect broken_rule("bo", :marketer, db => db.campaigns.put("new", backdated)) == rule
}

// ## Filling gaps

test "only a marketer fills gaps, and only their own" {
  rule = "only a marketer fills gaps, and only their own"
  expect broken_rule("ann", each(:marketer, :editor), db => { _ = db.fill_gaps("patchy", 0) })
    is none
  expect broken_rule("ann", :viewer, db => { _ = db.fill_gaps("patchy", 0) }) == rule
  expect broken_rule("ed", :editor, db => { _ = db.fill_gaps("patchy", 0) }) == rule
}

test "a fill only adds visitor-days, from today on and outside withdrawn regions" {
  rule = "a fill only adds visitor-days, from today on and outside withdrawn regions"
  changed = each(patchy([0, 1]), patchy([-1, 0, 1, 2]), patchy([-2, -1, 0, 1]), patchy([-1, 1, 2]))
  expect broken_rule("ann", :marketer, db => db.campaigns.put("patchy", changed)) == rule
  refilled = Campaign { ..tour(), withdrawn: Set.of([2]) }
  expect broken_rule("ann", :marketer, db => db.campaigns.put("tour", refilled)) == rule
}

// ## Withdrawing from a region

test "only its owner withdraws a campaign" {
  rule = "only its owner withdraws a campaign"
  expect broken_rule("ann", each(:viewer, :marketer), db => db.withdraw("tour", 3, 0)) is none
  expect broken_rule("ed", :editor, db => db.withdraw("tour", 3, 0)) == rule
}

test "a withdrawal frees just its region, from today on and for good" {
  rule = "a withdrawal frees just its region, from today on and for good"
  expect broken_rule("ann", :marketer, db => db.withdraw("dropped", 1, 0)) == rule
  saved = tour().withdrawn_from(2, -1)
  changed = each(
    saved.withdrawn_from(3, -1),
    saved.withdrawn_from(3, 1),
    Campaign { ..saved.withdrawn_from(3, 0).withdrawn_from(4, 0), withdrawn: Set.of([2, 3]) },
    Campaign { ..tour().withdrawn_from(3, 0), withdrawn: Set.of([2, 3]) },
    Campaign { ..saved, withdrawn: Set() },
  )
  expect broken_rule("ann", :marketer, db => db.campaigns.put("tour", changed)) == rule
}

// ## Canceling

test "nobody cancels in someone else's name" {
  rule = "nobody cancels in someone else's name"
  expect broken_rule("ed", :editor, db => db.cancel("sale", canceled_on(0, "ann"))) == rule
}

test "a cancellation takes effect today" {
  rule = "a cancellation takes effect today"
  expect broken_rule("ann", :marketer, db => db.cancel("sale", canceled_on(-1))) == rule
}
