// These tests break each rule on purpose. The mutations never do, so nothing else would notice if a
// rule were weakened or removed.
import ./capacity { Percent }

// Ann has 60% of one kind of visitor, from five days ago until five days from now. She
// canceled another campaign yesterday.
fn sample_state() -> State {
  var sample = State { reached_day: -1 }
  sample.campaigns.insert("sale", campaign_of("ann", 60, first: -5))
  sample.campaigns.insert("dropped", campaign_of("ann", 10))
  sample.cancel("dropped", canceled_on(-1))
  sample.regions.insert(1, Region { id: 1, name: "Europe" })
  sample
}

fn campaign_of(owner_id: Str, percent: Percent, first: Int = 5) -> Campaign {
  audience = Set.of([Visitor { region: 1, device: :phone, customer: :new }])
  Campaign {
    id: "sale",
    owner_id,
    banner: Banner { name: "Sale", headline: "Half price" },
    booking: Booking { period: Period { first, last: first + 10 }, percent, audience },
    refused: Set(),
  }
}

// Returns whether the rules let this user make this edit to the sample, on day 0.
fn is_allowed(user_id: Str, role: Role, make_edit: fn(edit State)) -> Bool {
  before = sample_state()
  var after = copy before, tx = saved_state.fake_tx(user_id, Moment.epoch(), role.rank())
  make_edit(edit after)
  saved_state.run_rules(before, after, edit tx)
  tx.broken_rule is none
}

test "only an editor can set someone else's name" {
  expect is_allowed("ann", :viewer, db => db.names.put("ann", "Ann"))
  expect not is_allowed("bo", :marketer, db => db.names.put("ann", "Ann"))
  expect is_allowed("bo", :editor, db => db.names.put("ann", "Ann"))
}

test "only an editor lists regions, and none is removed" {
  asia = Region { id: each(1, 2), name: "Asia" }
  expect is_allowed("ed", :editor, db => db.regions.put(asia.id, asia))
  expect not is_allowed("ann", :marketer, db => db.regions.put(asia.id, asia))
  expect not is_allowed("ed", :editor, db => db.regions.remove(1))
}

test "only a marketer books, and in their own name" {
  expect is_allowed("bo", :marketer, db => db.campaigns.put("new", campaign_of("bo", 1)))
  expect not is_allowed("bo", :viewer, db => db.campaigns.put("new", campaign_of("bo", 1)))
  expect not is_allowed("ed", :editor, db => db.campaigns.put("new", campaign_of("bo", 1)))
}

test "no kind of visitor is booked beyond 100% on any day" {
  expect is_allowed("bo", :marketer, db => db.campaigns.put("new", campaign_of("bo", 40)))
  expect not is_allowed("bo", :marketer, db => db.campaigns.put("new", campaign_of("bo", 41)))
}

fn canceled_on(day: Day) -> Cancellation { Cancellation { by_id: "ann", day, reason: "" } }

test "only its owner or an editor changes a campaign" {
  expect is_allowed("ann", :marketer, db => db.cancel("sale", canceled_on(0)))
  expect is_allowed("ed", :editor, db => db.cancel("sale", canceled_on(0)))
  expect not is_allowed("bo", :marketer, db => db.cancel("sale", canceled_on(0)))
  defaced = Banner { name: "Sale", headline: "Full price" }
  expect not is_allowed("bo", :marketer, db => db.set_banner("sale", defaced))
}

test "a campaign can only be reworded, or canceled once" {
  expect not is_allowed("ed", :editor, db => db.campaigns.remove("sale"))
  changed = each(campaign_of("ed", 60, first: -5), campaign_of("ann", 61, first: -5))
  expect not is_allowed("ed", :editor, db => db.campaigns.put("sale", changed))
  revived = campaign_of("ann", 10)
  expect not is_allowed("ed", :editor, db => db.campaigns.put("dropped", revived))
  expect not is_allowed("ed", :editor, db => db.cancel("dropped", canceled_on(0)))
}

test "days that have passed are never booked or freed" {
  expect is_allowed("bo", :marketer, db => db.campaigns.put("new", campaign_of("bo", 1, first: 0)))
  backdated = campaign_of("bo", 1, first: -1)
  expect not is_allowed("bo", :marketer, db => db.campaigns.put("new", backdated))
  expect not is_allowed("ann", :marketer, db => db.cancel("sale", canceled_on(-1)))
}

test "the saved date never goes back, or skips ahead of today" {
  expect is_allowed("ann", :marketer, db => { db.reached_day = 0 })
  expect not is_allowed("ed", :editor, db => { db.reached_day = -2 })
  expect not is_allowed("ed", :editor, db => { db.reached_day = 1 })
}

test "only an editor sets the time zone" {
  expect is_allowed("ed", :editor, db => { db.time_zone = "Asia/Tokyo" })
  expect not is_allowed("ann", :marketer, db => { db.time_zone = "Asia/Tokyo" })
}
