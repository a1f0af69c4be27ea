// Runs generated histories on the whole server and on a plain model, which is written from NOTES.md
// and shares no logic with it. The model's days are those of March 2027.
import test_tabs
import server/scenarios { TestClient, kill, start, wait }
import ../share/audience { Device, Visitor }
import ../share/period { Day }
import ../share/region { RegionId }
import ../share/visitor_days { VisitorDays }
import ./account
import ./campaign
import ./helpers {
  accepting, asia, booking_notes, cancel_as, europe, fill_as, free_gaps, in_march, march,
  note_until, open_office, quoted, set_time_zone, signed_in, withdraw_as,
}
import ./main { play }
import ./quote { Quote }
import ./regions
import ./calendar
import ./campaigns
import ./preview

with scenarios

// With so few days, shares and kinds of visitor, most requests meet an earlier one.
type Few = Int where 0 <= it <= 2
type Person = ann | bo | editor

table Share | percent: Int {
  small     | 40
  half      | 50
  large     | 60
}

table Zone | id: Str              | hours: Int {
  utc      | "UTC"                | 0
  west     | "Pacific/Pago_Pago"  | -11
  east     | "Pacific/Kiritimati" | 14
}

type Reach = phones | tablets | both

table Reach.devices(self) -> List<Device> {
  :phones  => [:phone]
  :tablets => [:tablet]
  :both    => [:tablet, :phone]
}

type Places = only_europe | only_asia | both

table Places.regions(self) -> List<RegionId> {
  :only_europe => [europe]
  :only_asia   => [asia]
  :both        => [europe, asia]
}

table Start | days_ahead: Int {
  today     | 0
  tomorrow  | 1
  later     | 2
  yesterday | -1
}

data Wish {
  by: Person,
  start: Start,
  extra_days: Few,
  share: Share,
  reach: Reach,
  places: Places,
  goes_around: Bool,
}

// Every request is for new customers.
fn kinds(places: Places, reach: Reach) -> List<Visitor> {
  places.regions()
    .flat_map(region => reach.devices().map(device => Visitor { region, device, customer: :new }))
}

fn Wish.visitors(self) -> List<Visitor> { kinds(@places, @reach) }

type Event =
  | cancel(Person, Few)
  | fill(Person)
  | withdraw(Person, Places)
  | wait_15_hours
  | move(Zone)
  | restart

// Each step is a request, and then something else that happens.
type History = List<(Wish, Event)> where it.size <= 10

// A visitor-day.
type Cell = (Visitor, Int)

// `end` is the first day on which it doesn't run.
data Entry {
  id: Text = "",
  wish: Wish,
  first: Int,
  end: Int,
  gaps: List<Cell> = [],
  audience: Set<Visitor> = Set(),
  left_on: Map<RegionId, Int> = Map(),  // the day on which it was withdrawn from a region
  is_canceled: Bool = false,
}

fn Entry.runs(self, visitor: Visitor, day: Int) -> Bool {
  if @left_on.get(visitor.region) is some(left) and day >= left { return false }
  @first <= day < @end and @wish.visitors().has(visitor) and not @gaps.has((visitor, day))
}

fn Entry.listed_gaps(self) -> List<Cell> { @gaps.filter(it => not @left_on.has(it.0.region)) }

fn Entry.days(self) -> List<Int> { List.filled_by(@end - @first, i => @first + i) }

fn Entry.reach_on(self, day: Int) -> campaign.Reach {
  if @audience.all(it => @runs(it, day)) { return :everyone }
  if @wish.visitors().any(it => @runs(it, day)) { :part } else { :nobody }
}

data Model { entries: List<Entry> = [], utc_hours: Int = 9, zone: Zone = :utc, today: Int = 1 }

fn Model.load(self, visitor: Visitor, day: Int) -> Int {
  @entries.filter(it => it.runs(visitor, day)).sum(it => it.wish.share.percent)
}

fn Model.oversold_days(self, wanted: Entry, visitors: [Visitor]) -> List<Int> {
  wanted.days().filter(day => visitors.any(it => @load(it, day) + wanted.wish.share.percent > 100))
}

fn march_days() -> List<Int> { List.filled_by(31, i => i + 1) }

fn of_march(day: Day) -> Int { day - in_march(1).day_number() + 1 }

fn cells_of(days: VisitorDays) -> Set<Cell> {
  var cells = Set<Cell>()
  for line in days.lines() {
    for run in line.runs {
      for day in run.first..=run.last {
        cells.extend(line.segment.audience().map(it => (it, of_march(day))))
      }
    }
  }

  cells
}

fn Model.request(edit self, user: TestClient, wish: Wish) {
  first = max(1, @today + wish.start.days_ahead)
  wanted = Entry { wish, first, end: first + wish.extra_days + 1 }
  request = march(
    first,
    wanted.end - 1,
    wish.share.percent,
    wish.places.regions(),
    wish.reach.devices(),
    [:new],
  )
  if first < @today {
    expect quoted(user, request) fails e and e.message == "The first day has already passed."
    return
  }

  quote = quoted(user, request)
  @check_explanation(wanted, quote)
  free = wish.visitors().filter(it => @oversold_days(wanted, [it]).is_empty())
  expect quote.offer.audience.keys() == free
  partly_free = wish.visitors().filter(it => @oversold_days(wanted, [it]) != wanted.days())
  expect (quote.second_offer is none) == (partly_free == free)
  if wish.goes_around and quote.second_offer is some(second) {
    missed = wish.visitors().flat_map(it => @oversold_days(wanted, [it]).map(day => (it, day)))
    expect second.left_out.map(cells_of) == Set.of(missed)
    id = user.send(accepting(second))
    @entries.push(Entry { ..wanted, id, gaps: missed, audience: Set.of(partly_free) })
  } else if not free.is_empty() {
    refused = wish.visitors().filter(it => not free.has(it))
    missed = refused.flat_map(it => wanted.days().map(day => (it, day)))
    id = user.send(accepting(quote.offer))
    @entries.push(Entry { ..wanted, id, gaps: missed, audience: Set.of(free) })
  } else {
    expect user.send(accepting(quote.offer)) fails e and e.message.starts_with("All of that")
  }
}

fn Model.check_explanation(self, wanted: Entry, quote: Quote) {
  visitors = wanted.wish.visitors()
  expect quote.rooms.map(it => (it.visitor, some(it.percent)))
    == visitors.map(it => (it, wanted.days().map(day => 100 - @load(it, day)).min()))

  clashing = quote.clashes.flat_map(it => it.segment.audience().keys())
  oversold = visitors.filter(it => not @oversold_days(wanted, [it]).is_empty())
  expect Set.of(clashing) == Set.of(oversold) and clashing.size == oversold.size
  for clash in quote.clashes {
    expect clash.days.flat_map(
      run => List.filled_by(run.last - run.first + 1, i => of_march(run.first) + i)
    ) == @oversold_days(wanted, clash.segment.audience().keys())
  }

  rivals = @entries.filter(entry => {
    visitors.any(it => @oversold_days(wanted, [it]).any(day => entry.runs(it, day)))
  })

  expect quote.rivals.map(it => it.id) == rivals.map(it => it.id)

  var moved = copy wanted
  while not @oversold_days(moved, visitors).is_empty() {
    (moved.first, moved.end) = (moved.first + 1, moved.end + 1)
  }

  expect quote.later_fit.map(it => (of_march(it.first), of_march(it.last)))
    == if moved == wanted { none } else { some((moved.first, moved.end - 1)) }
}

fn Model.cancel(edit self, user: TestClient, by: Person, at: Int) {
  entry = @entries[at]
  if (by == entry.wish.by or by is :editor) and not entry.is_canceled and @today < entry.end {
    cancel_as(user, entry.id)
    @entries[at] = Entry { ..entry, end: @today, is_canceled: true }
  } else {
    expect cancel_as(user, entry.id) fails e and e.kind is :forbidden
  }
}

fn Model.fillable(self, entry: Entry) -> List<Cell> {
  entry.listed_gaps().filter(((visitor, day)) => {
    not entry.is_canceled
      and day >= @today
      and @load(visitor, day) + entry.wish.share.percent <= 100
  })
}

fn Model.fill(edit self, user: TestClient, by: Person, at: Int) {
  (id, free) = (copy @entries[at].id, @fillable(@entries[at]))
  if by == @entries[at].wish.by and not free.is_empty() {
    fill_as(user, id, free_gaps(user, id))
    @entries[at].gaps.retain(it => not free.has(it))
    @entries[at].audience.extend(free.map(it => it.0))
  } else {
    is_allowed =
      by == @entries[at].wish.by and not @entries[at].is_canceled and @today < @entries[at].end
    expect fill_as(user, id, free_gaps(user, id)) fails e
      and e.kind == if is_allowed { :invalid } else { :forbidden }
  }
}

fn Model.withdraw(edit self, user: TestClient, by: Person, at: Int, region: RegionId) {
  today = @today
  edit entry = @entries[at]
  is_allowed = by == entry.wish.by and not entry.is_canceled and today < entry.end
  is_in_it = entry.wish.places.regions().has(region) and not entry.left_on.has(region)
  is_last_region = Set.of(entry.audience.map(it => it.region)) == Set.of([region])
  still_to_reach = entry.wish.visitors()
    .filter(it => march_days().any(day => day >= today and entry.runs(it, day)))
  has_last_days = Set.of(still_to_reach.map(it => it.region)) == Set.of([region])
  if is_allowed and is_in_it and not is_last_region and not has_last_days {
    withdraw_as(user, entry.id, region)
    entry.left_on[region] = today
    entry.audience.retain(it => it.region != region)
  } else {
    expect withdraw_as(user, entry.id, region) fails e
      and e.kind == if is_allowed { :invalid } else { :forbidden }
  }
}

fn Model.check_screens(self, user: TestClient) {
  for entry in @entries {
    details = user.send(Server.campaigns.details(entry.id))
    expect details.audience == entry.audience and details.withdrawn == Set.of(entry.left_on.keys())
    expect cells_of(details.gaps) == Set.of(entry.listed_gaps())
    expect cells_of(details.free_gaps) == Set.of(@fillable(entry))
    expect details.summary.misses_days == entry.gaps.any(it => entry.audience.has(it.0))
  }

  expect user.send(Server.account.me()).today == in_march(@today)
  for visitor in kinds(:both, :both) {
    Visitor { region, device, .. } = visitor
    month = user.send(Server.calendar.month(none, region, device, none))
    expect month.regions[0].days.map(it => it.percent)
      == List.filled_by(31, i => @load(visitor, i + 1))
    drawn = @entries
      .filter(it => it.first < it.end)
      .filter(it => it.audience.has(visitor) or it.days().any(day => it.runs(visitor, day)))
      .sorted_by(it => it.first)
    expect month.bars.map(it => (it.summary.id, of_march(it.days.first), of_march(it.days.last)))
      == drawn.map(it => (it.id, it.first, it.end - 1))
    for i, bar in month.bars {
      expect bar.reach
        == if bar.summary.misses_days {
          drawn[i].days().map(day => drawn[i].reach_on(day))
        } else {
          []
        }
    }

    mix = user.send(Server.preview.mix(none, region, device, :new)) else panic("it's listed")
    shown = @entries.filter(it => it.runs(visitor, @today)).sorted_by(it => -it.wish.share.percent)
    expect mix.campaigns.map(it => it.id) == shown.map(it => it.id)
  }
}

// Once it's retired, a region gives the last day that anyone holds there, unless that has passed.
fn Model.check_retiring(self, editor: TestClient) {
  var notes = List<Text>()
  for (region, name) in [(europe, "Europe"), (asia, "Asia")] {
    editor.send(Server.regions.set_retired(region, true))
    visitors = kinds(:both, :both).filter(it => it.region == region)
    held = march_days().filter(day => visitors.any(it => @load(it, day) > 0))
    if held.last() is some(last) and last >= @today { notes.extend(note_until(name, last)) }
  }

  expect booking_notes(editor.open_tab("/regions")) == notes
}

test "the server agrees with a plain model" (history: History) with test_tabs {
  set_time_limit(5m)
  play(() => {
    (ann, bo) = open_office()
    users = [ann, bo, signed_in("editor")]
    var model = Model {}
    for (wish, event) in history {
      model.request(users[Int(wish.by)], wish)
      match event {
        :cancel(by, back) => if back < model.entries.size {
          model.cancel(users[Int(by)], by, model.entries.size - 1 - back)
        }
        :fill(by) => {
          for at in 0..model.entries.size { model.fill(users[Int(by)], by, at) }
        }
        :withdraw(by, places) => for region in places.regions() {
          for at in 0..model.entries.size { model.withdraw(users[Int(by)], by, at, region) }
        }
        :wait_15_hours => {
          wait(15h)
          model.utc_hours += 15
        }
        :move(zone) => {
          set_time_zone(zone.id)
          model.zone = zone
        }
        :restart => {
          kill()
          start([])
        }
      }

      model.today = max(model.today, 1 + (model.utc_hours + model.zone.hours).floor_div(24))
      model.check_screens(users[0])
    }

    model.check_retiring(users[2])
  })
}
