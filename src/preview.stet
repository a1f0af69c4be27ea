// The mix of campaigns that one kind of visitor sees on one date.
import time
import server/backend { Now, User }
import ../share/audience { Customer, Device, Visitor, visitors_from }
import ../share/period { Period, date_of }
import ../share/region { RegionId }
import ./campaigns { Summary }
import ./capacity
import ./state { State }

pub data Load { visitor: Visitor, percent: Int }

pub data Mix {
  date: time.Date,
  visitor: Visitor,
  campaigns: List<Summary>,  // with the largest share first
  unbooked: Int,
  everyone: List<Load>,  // what each kind of visitor has booked that day
}

// With no date it's for today, and with no region it's for the first one that takes bookings. It's
// none if no region has been listed.
export query mix(
  user: User,
  now: Now,
  db: State,
  date: time.Date?,
  region: RegionId?,
  device: Device,
  customer: Customer,
) -> Mix? {
  place = if region is some(id) {
    db.region(id)
  } else {
    try db.all_regions().min_by(it => it.is_retired)
  }

  visitor = Visitor { region: place.id, device, customer }
  day = date?.day_number() else db.today(now)
  that_day = Period { first: day, last: day }
  shown = db.campaigns_during(user, that_day).filter(it => it.booking.audience.has(visitor))

  Mix {
    date: date_of(day),
    visitor,
    campaigns: campaigns.summarize_all(db, shown, now).sorted_by(it => -it.percent),
    unbooked: 100 - shown.sum(it => Int(it.booking.percent)),
    everyone: loads_on(db, that_day),
  }
}

fn loads_on(db: State, day: Period) -> List<Load> {
  bookings = db.bookings_during(day)
  visitors = db.all_regions().flat_map(it => visitors_from(it.id))
  visitors.map(visitor => Load {
    visitor,
    percent: capacity.daily_loads(bookings, visitor, day)[0],
  })
}
