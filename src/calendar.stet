// A month of the calendar: how full each region is on each day, and the campaigns that fill it.
import time
import server/backend { Now, User }
import ../share/audience { Customer, Device, Segment, Visitor }
import ../share/period { Period, date_of }
import ../share/region { RegionId }
import ./campaigns { Summary }
import ./capacity { Booking }
import ./preview { Load }
import ./state { State }

// `days` has the region's most booked kind of visitor on each day of the month.
pub data RegionRow { key id: RegionId, name: Text, days: List<Load> }

// `days` are those of this month on which the campaign runs.
pub data Bar { summary: Summary, days: Period }

pub data Month { days: Period, regions: List<RegionRow>, bars: List<Bar> }

// With no `month` it's the current one. The last three parameters each narrow whom it's about.
export query month(
  user: User,
  now: Now,
  db: State,
  month: time.YearMonth?,
  region: RegionId?,
  device: Device?,
  customer: Customer?,
) -> Month {
  (regions, today) = (db.all_regions(), db.today(now))
  shown = month else date_of(today).year_month()
  days = Period { first: shown.first_day().day_number(), last: shown.last_day().day_number() }
  segment = Segment.everyone_in(regions.map(it => it.id)).narrowed(region, device, customer)

  var bars = List<Bar>()
  for saved in db.campaigns_during(user, days) {
    if saved.booking.audience.any(visitor => segment.has(visitor))
        and saved.days_within(days) is some(running) {
      bars.push(Bar { summary: campaigns.summarize(db, saved, regions, today), days: running })
    }
  }

  bars.sort_by(bar => bar.days.first)
  Month { days, regions: region_rows(db, segment, days), bars }
}

// A retired region is left out of a month in which it has nothing booked.
fn region_rows(db: State, segment: Segment, period: Period) -> List<RegionRow> {
  bookings = db.bookings_during(period)
  var rows = List<RegionRow>()
  for id in segment.regions {
    (place, days) = (db.region(id), busiest(bookings, segment.narrowed(id, none, none), period))
    if place.is_retired and days.all(load => load.percent == 0) { continue }
    rows.push(RegionRow { id, name: place.name, days })
  }

  rows
}

// Returns a segment's most booked kind of visitor on each day. In a tie, that's the first of them.
fn busiest(bookings: [Booking], segment: Segment, period: Period) -> List<Load> {
  var days = List<Load>()
  for visitor in segment.audience() {
    for i, percent in capacity.daily_loads(bookings, visitor, period) {
      if i == days.size { days.push(Load { visitor, percent }) }
      if percent > days[i].percent { days[i] = Load { visitor, percent } }
    }
  }

  days
}
