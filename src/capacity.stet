// How much of the banner each kind of visitor has left, and so which part of a request fits.
import ../share/audience { Audience, Visitor, visitors_from }
import ../share/days { Days }
import ../share/period { Day, Period }
import ../share/region { RegionId }
import ../share/visitor_days { VisitorDays }

pub type Percent = Int where 1 <= it <= 100, "Choose a share from 1 to 100."

// A share of the banner's appearances, for each kind of visitor in an audience, on each day of a
// period, apart from the days that they miss. A request is one too, which misses none.
pub data Booking {
  period: Period,
  percent: Percent,
  audience: Audience,
  missed: VisitorDays = VisitorDays(),
}

pub fn Booking.has(self, visitor: Visitor, day: Int) -> Bool {
  claim result == (share_of(self, visitor, day) > 0)

  @period.has(day) and @audience.has(visitor) and not @missed.has(visitor, day)
}

pub fn Booking.misses_days(self, visitor: Visitor) -> Bool { @missed.days_of(visitor) is not none }

// Returns the last day on which a booking reaches one kind of visitor, if it ever does.
pub fn Booking.last_day_for(self, visitor: Visitor) -> Day? {
  claim if result is some(last) { @has(visitor, last) }
  claim every day: Int {
    if @has(visitor, day) { result is some(last) and day <= last }
  }

  if not @audience.has(visitor) { return none }
  missed = @missed.days_of(visitor) else return @period.last
  for day in reverse @period.first..=@period.last {
    if not missed.has(day) { return day }
  }

  none
}

// The same for any kind of visitor in a region.
pub fn Booking.last_day_in(self, region: RegionId) -> Day? {
  claim if result is some(last) {
    any it: Visitor { it.region == region and @has(it, last) }
  }

  claim every it: Visitor {
    every day: Int {
      if it.region == region and @has(it, day) { result is some(last) and day <= last }
    }
  }

  visitors_from(region).filter_map(it => @last_day_for(it)).max()
}

// Whether everyone in its audience is reached on some day.
pub spec fn Booking.reaches_its_audience(self) -> Bool {
  every it: Visitor {
    if @audience.has(it) {
      any day: Int { @has(it, day) }
    }
  }
}

pub fn Booking.only_for(self, take audience: Audience) -> Booking { Booking { ..self, audience } }

// Returns what's left of a booking once some visitor-days are taken out. Its dates stay as they
// are.
pub fn Booking.without(self, taken_out: VisitorDays) -> Booking {
  claim result.period == @period and result.percent == @percent
  claim every it: Visitor {
    every day: Int {
      result.has(it, day) == (@has(it, day) and not taken_out.has(it, day))
    }
  }

  claim result.reaches_its_audience()

  audience = @audience_without(taken_out)
  missed = VisitorDays.of(audience, it => {
    Days.among(@period, day => @missed.has(it, day) or taken_out.has(it, day))
  })

  Booking { period: @period, percent: @percent, audience, missed }
}

// Returns those who would still have a day if some visitor-days were taken out.
pub fn Booking.audience_without(self, taken_out: VisitorDays) -> Audience {
  claim every it: Visitor {
    result.has(it) == any day: Int { @has(it, day) and not taken_out.has(it, day) }
  }

  @audience.filter(it => @period.any(day => @has(it, day) and not taken_out.has(it, day)))
}

// The percentage that one kind of visitor has booked on one day. The claims are written in terms of
// this, and the code works it out for itself.
pub spec fn booked(bookings: [Booking], visitor: Visitor, day: Int) -> Int {
  bookings.sum(booking => share_of(booking, visitor, day))
}

pub spec fn share_of(booking: Booking, visitor: Visitor, day: Int) -> Int {
  is_running = booking.period.first <= day <= booking.period.last
  is_reached = booking.audience.has(visitor) and not booking.missed.has(visitor, day)
  if is_running and is_reached { booking.percent } else { 0 }
}

// Returns what one kind of visitor has booked on each day of a period.
pub fn daily_loads(bookings: [Booking], visitor: Visitor, period: Period) -> List<Int> {
  claim result.size == period.day_count()
  claim every i in 0..result.size { result[i] == booked(bookings, visitor, period.first + i) }

  var loads = List.filled(period.day_count(), 0)
  for done, booking in bookings {
    invariant every i in 0..loads.size {
      loads[i] == booked(bookings[..done], visitor, period.first + i)
    }

    if booking.audience.has(visitor) and booking.period.overlap(period) is some(days) {
      (first, last) = (days.first - period.first, days.last - period.first)
      match booking.missed.days_of(visitor) {
        none => raise(edit loads, first, last, booking.percent, _ => false)
        some(missed) =>
          raise(edit loads, first, last, booking.percent, at => missed.has(period.first + at))
      }
    }
  }

  loads
}

fn raise(edit loads: List<Int>, first: Int, last: Int, percent: Int, skips: fn(Int) -> Bool) {
  require 0 <= first <= last < loads.size
  claim loads.size == old loads.size
  claim every i in 0..loads.size {
    loads[i] == (old loads)[i] + (if first <= i <= last and not skips(i) { percent } else { 0 })
  }

  for at in first..=last {
    if not skips(at) { loads[at] += percent }
  }
}

// Returns the last day on which any kind of visitor in a region has something booked.
pub fn last_booked_day(bookings: [Booking], region: RegionId) -> Day? {
  claim if result is some(last) {
    any it: Visitor { it.region == region and booked(bookings, it, last) > 0 }
  }

  claim every it: Visitor {
    every day: Int {
      if it.region == region and booked(bookings, it, day) > 0 {
        result is some(last) and day <= last
      }
    }
  }

  proof booked_by_someone(bookings)
  bookings.filter_map(it => it.last_day_in(region)).max()
}

proof fn booked_by_someone(bookings: [Booking]) {
  claim every it: Visitor {
    every day: Int {
      booked(bookings, it, day) >= 0
        and (booked(bookings, it, day) > 0) == any booking in bookings { booking.has(it, day) }
    }
  }

  if bookings.size > 0 { booked_by_someone(bookings[..bookings.size - 1]) }
}

pub spec fn fits(bookings: [Booking], wanted: Booking, visitor: Visitor) -> Bool {
  every day in wanted.period.first..=wanted.period.last {
    booked(bookings, visitor, day) + wanted.percent <= 100
  }
}

fn has_room(bookings: [Booking], wanted: Booking, visitor: Visitor) -> Bool {
  claim result == fits(bookings, wanted, visitor)

  daily_loads(bookings, visitor, wanted.period).all(load => load + wanted.percent <= 100)
}

pub data Split { offered: Audience, refused: Audience }

// Divides the audience that's wanted into those who have room on every day, and the rest.
pub fn split(bookings: [Booking], wanted: Booking) -> Split {
  // The offered and refused audiences never overlap, and together they equal the request.
  claim every it: Visitor { not (result.offered.has(it) and result.refused.has(it)) }
  claim every it: Visitor {
    (result.offered.has(it) or result.refused.has(it)) == wanted.audience.has(it)
  }

  // Nobody is offered who would be oversold, and nobody is refused who wouldn't.
  claim every it in result.offered { fits(bookings, wanted, it) }
  claim every it in result.refused { not fits(bookings, wanted, it) }

  var offered = Set<Visitor>(), refused = Set<Visitor>()
  for visitor in wanted.audience {
    if has_room(bookings, wanted, visitor) { offered.add(visitor) } else { refused.add(visitor) }
  }

  Split { offered, refused }
}

// Returns the visitor-days on which the share that's wanted doesn't fit.
pub fn oversold(bookings: [Booking], wanted: Booking) -> VisitorDays {
  claim every it: Visitor {
    every day: Int {
      result.has(it, day)
        == (wanted.audience.has(it)
          and wanted.period.has(day)
          and booked(bookings, it, day) + wanted.percent > 100)
    }
  }

  VisitorDays.of(wanted.audience, visitor => full_days(bookings, wanted, visitor))
}

fn full_days(bookings: [Booking], wanted: Booking, visitor: Visitor) -> Days {
  claim every day: Int {
    result.has(day)
      == (wanted.period.has(day) and booked(bookings, visitor, day) + wanted.percent > 100)
  }

  loads = daily_loads(bookings, visitor, wanted.period)
  Days.among(wanted.period, day => loads[day - wanted.period.first] + wanted.percent > 100)
}
