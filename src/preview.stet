// The mix of campaigns that one kind of visitor sees on one date.
import time
import server/backend { Now, User }
import ../share/audience { Customer, Device, Visitor, visitors_from }
import ../share/period { Period, date_of }
import ../share/region { RegionId }
import ./campaign { Campaign }
import ./campaigns { Summary }
import ./capacity
import ./state { State }

pub data Load { visitor: Visitor, percent: Int }

pub data Mix {
  date: time.Date,
  visitor: Visitor,
  campaigns: List<Summary>,  // with the largest share first
  unbooked: Int,
  everyone: List<Load>,  // what each kind of visitor has booked that day
}

// With no date it's for today, and with no region it's for the first one that takes bookings. It's
// none if no region has been listed.
export query mix(
  user: User,
  now: Now,
  db: State,
  date: time.Date?,
  region: RegionId?,
  device: Device,
  customer: Customer,
) -> Mix? {
  // Anyone on staff gets a mix for any listed region, and it's the one that they asked for.
  claim if region is some(id) and db.regions.has(id) { succeeds and result is not none }
  claim if succeeds and result is some(it) {
    it.date == (date else date_of(db.today(now)))
      and it.visitor.device == device
      and it.visitor.customer == customer
      and if region is some(id) { db.regions.row(id)?.id == it.visitor.region }
  }

  // It has just the campaigns that are booked for that visitor on that day, and the rest is
  // unbooked.
  claim if succeeds and result is some(it) {
    lists_exactly(it.campaigns, db.reaching(it.visitor, it.date.day_number()))
      and it.unbooked == 100 - db.booked(it.visitor, it.date.day_number())
      and it.campaigns.sum(summary => summary.percent) + it.unbooked == 100
  }

  claim if succeeds and result is some(it) {
    every load in it.everyone {
      load.percent == db.booked(load.visitor, it.date.day_number())
    }
  }

  place = if region is some(id) {
    db.region(id)
  } else {
    try db.all_regions().min_by(it => it.is_retired)
  }

  visitor = Visitor { region: place.id, device, customer }
  day = date?.day_number() else db.today(now)
  shown = db.campaigns_for(user, visitor, day)

  Mix {
    date: date_of(day),
    visitor,
    campaigns: campaigns.summarize_all(db, shown, now).sorted_by(it => -it.percent),
    unbooked: 100 - shown.sum(it => Int(it.booking.percent)),
    everyone: loads_on(db, Period { first: day, last: day }),
  }
}

spec fn lists_exactly(summaries: [Summary], booked: [Campaign]) -> Bool {
  summaries.size == booked.size
    and (every saved in booked {
      any summary in summaries { summary.describes(saved) }
    })
    and (every summary in summaries {
      any saved in booked { summary.describes(saved) }
    })
}

fn loads_on(db: State, day: Period) -> List<Load> {
  claim every load in result { load.percent == db.booked(load.visitor, day.first) }

  bookings = db.bookings_during(day)
  visitors = db.all_regions().flat_map(it => visitors_from(it.id))
  visitors.map(visitor => Load {
    visitor,
    percent: capacity.daily_loads(bookings, visitor, day)[0],
  })
}
