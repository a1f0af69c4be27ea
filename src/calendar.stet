// A month of the calendar: how full each region is on each day, and the campaigns that fill it.
import time
import server/backend { Now, User }
import ../share/audience { Customer, Device, Segment, Visitor }
import ../share/period { Period, date_of }
import ../share/region { RegionId }
import ./campaign { Reach }
import ./campaigns { Summary }
import ./capacity { Booking, booked }
import ./preview { Load }
import ./state { State }

// `days` has the region's most booked kind of visitor on each day of the month.
pub data RegionRow { key id: RegionId, name: Text, days: List<Load> }

// `days` are those of this month on which the campaign runs. `reach` has an item for each, or is
// empty if none of its audience ever misses a day.
pub data Bar { summary: Summary, days: Period, reach: List<Reach> }

pub data Month { days: Period, regions: List<RegionRow>, bars: List<Bar> }

// With no `month` it's the current one. The last three parameters each narrow whom it's about.
export query month(
  user: User,
  now: Now,
  db: State,
  month: time.YearMonth?,
  region: RegionId?,
  device: Device?,
  customer: Customer?,
) -> Month {
  // `State.rules` keeps each region under its id.
  claim if (every id: RegionId { db.regions.row(id) is none or db.regions.row(id)?.id == id }) {
    succeeds
  }

  // It's the month that was asked for, and each row has a square for every day of it.
  claim if succeeds and month is some(asked) {
    result.days.first == asked.first_day().day_number()
      and result.days.last == asked.last_day().day_number()
  }

  claim if succeeds {
    every row in result.regions { row.days.size == result.days.last - result.days.first + 1 }
  }

  // Each region that takes bookings has a row, unless it's filtered out.
  claim if succeeds {
    every id: RegionId {
      if db.regions.row(id) is some(it)
          and it.id == id
          and not it.is_retired
          and (region is none or region == id) {
        any row in result.regions { row.id == id }
      }
    }
  }

  // Each square has what's booked for the fullest kind of visitor that the filters leave.
  claim if succeeds {
    every row in result.regions {
      every i, load in row.days {
        load.percent == db.booked(load.visitor, result.days.first + i)
          and is_in_row(load.visitor, row, device, customer)
          and every it: Visitor {
            if is_in_row(it, row, device, customer) {
              db.booked(it, result.days.first + i) <= load.percent
            }
          }
      }
    }
  }

  (regions, today) = (db.all_regions(), db.today(now))
  shown = month else date_of(today).year_month()
  days = Period { first: shown.first_day().day_number(), last: shown.last_day().day_number() }
  segment = Segment.everyone_in(regions.map(it => it.id)).narrowed(region, device, customer)

  // That each of those regions is listed saves the prover a long search.
  prove every id in segment.regions {
    any it in regions { it.id == id }
  }

  prove if (every id: RegionId { db.regions.row(id) is none or db.regions.row(id)?.id == id }) {
    every it in regions { db.regions.has(it.id) }
  }

  var bars = List<Bar>()
  for saved in db.campaigns_during(user, days) {
    // A region that a campaign has left keeps its bar in a month whose figures still include it.
    if saved.days_within(days) is some(running) and saved.concerns(segment, running) {
      summary = campaigns.summarize(db, saved, regions, today)
      reach = if summary.misses_days { saved.daily_reach(running) } else { [] }
      bars.push(Bar { summary, days: running, reach })
    }
  }

  bars.sort_by(bar => bar.days.first)
  Month { days, regions: region_rows(db, segment, days), bars }
}

spec fn is_in_row(visitor: Visitor, row: RegionRow, device: Device?, customer: Customer?) -> Bool {
  visitor.region == row.id
    and (device is none or visitor.device == device)
    and (customer is none or visitor.customer == customer)
}

// A retired region is left out of a month in which it has nothing booked.
fn region_rows(db: State, segment: Segment, period: Period) -> List<RegionRow> {
  claim if (every id in segment.regions { db.regions.has(id) }) { succeeds }
  claim if succeeds {
    every row in result { is_right(row, db, segment, period) }
  }

  claim if succeeds and not segment.devices.is_empty() and not segment.customers.is_empty() {
    every row in result { row.days.size == period.day_count() }
  }

  claim if succeeds {
    every id in segment.regions {
      db.regions.row(id)?.is_retired == true or any row in result { row.id == id }
    }
  }

  bookings = db.bookings_during(period)
  var rows = List<RegionRow>()
  for id in segment.regions {
    (place, days) = (db.region(id), busiest(bookings, segment.narrowed(id, none, none), period))
    prove if segment.devices.first() is some(device)
        and segment.customers.first() is some(customer) {
      segment.has(Visitor { region: id, device, customer }) and days.size == period.day_count()
    }

    if place.is_retired and days.all(load => load.percent == 0) { continue }
    rows.push(RegionRow { id, name: place.name, days })
  }

  rows
}

spec fn is_right(row: RegionRow, db: State, segment: Segment, period: Period) -> Bool {
  every i, load in row.days {
    load.percent == db.booked(load.visitor, period.first + i)
      and load.visitor.region == row.id
      and segment.has(load.visitor)
      and every it: Visitor {
        if it.region == row.id and segment.has(it) {
          db.booked(it, period.first + i) <= load.percent
        }
      }
  }
}

// Returns a segment's most booked kind of visitor on each day. In a tie, that's the first of them.
fn busiest(bookings: [Booking], segment: Segment, period: Period) -> List<Load> {
  claim result.size <= period.day_count()
  claim every it: Visitor {
    if segment.has(it) { result.size == period.day_count() }
  }

  claim every i, load in result {
    segment.has(load.visitor) and load.percent == booked(bookings, load.visitor, period.first + i)
  }

  claim every it: Visitor {
    every i, load in result {
      if segment.has(it) { booked(bookings, it, period.first + i) <= load.percent }
    }
  }

  var days = List<Load>()
  visitors = segment.audience().keys()
  for done, visitor in visitors {
    invariant days.size == 0 or days.size == period.day_count()
    invariant every it: Visitor {
      if visitors[..done].has(it) {
        days.size > 0
          and every i, load in days { booked(bookings, it, period.first + i) <= load.percent }
      }
    }

    keep_fuller(edit days, visitor, capacity.daily_loads(bookings, visitor, period))
  }

  days
}

fn keep_fuller(edit days: List<Load>, visitor: Visitor, loads: [Int]) {
  require days.size <= loads.size
  claim days.size == loads.size
  claim every i, load in days {
    if i < old days.size and (old days)[i].percent >= loads[i] {
      load == (old days)[i]
    } else {
      load.visitor == visitor and load.percent == loads[i]
    }
  }

  for i, percent in loads {
    if i == days.size { days.push(Load { visitor, percent }) }
    if percent > days[i].percent { days[i] = Load { visitor, percent } }
  }
}
