// Why a request doesn't fit, and what would. This only explains, and capacity.stet decides.
import ../share/audience { Audience, Visitor }
import ../share/days { Days }
import ../share/period { Day, Period, max_days }
import ./capacity { Booking, booked, daily_loads, fits }

// Returns, for each day of a period, the most that anyone in an audience has booked.
pub fn peak_loads(bookings: [Booking], audience: Audience, period: Period) -> List<Int> {
  claim result.size == period.day_count()
  claim every visitor in audience {
    every i in 0..result.size { booked(bookings, visitor, period.first + i) <= result[i] }
  }

  var peaks = List.filled(period.day_count(), 0)
  for visitor in audience {
    for i, load in daily_loads(bookings, visitor, period) { peaks[i] = max(peaks[i], load) }
  }

  peaks
}

// Returns the largest share that one kind of visitor has free on every day of a period.
pub fn room_for(bookings: [Booking], visitor: Visitor, period: Period) -> Int {
  100 - (daily_loads(bookings, visitor, period).max() else panic("a period has a day"))
}

// Returns the runs of days on which `wanted` would oversell anyone in its audience.
pub fn oversold_days(bookings: [Booking], wanted: Booking) -> List<Period> {
  peaks = peak_loads(bookings, wanted.audience, wanted.period)
  Days.among(wanted.period, day => peaks[day - wanted.period.first] + wanted.percent > 100).runs()
}

// The days on which each refused kind of visitor would be oversold.
pub type Shortage { days: Map<Visitor, List<Period>> }

pub fn Shortage.new(bookings: [Booking], wanted: Booking, refused: Audience) -> Shortage {
  var days = Map<Visitor, List<Period>>()
  for visitor in refused {
    days[visitor] = oversold_days(bookings, wanted.only_for(Set.of([visitor])))
  }

  Shortage { days }
}

// A booking is only in the way if it reaches someone on a day when they would be oversold.
pub fn Shortage.involves(self, booking: Booking) -> Bool {
  booking.audience.any(visitor => {
    @days.get(visitor) is some(runs) and reaches_during(booking, visitor, runs)
  })
}

fn reaches_during(booking: Booking, visitor: Visitor, runs: [Period]) -> Bool {
  missed = booking.missed.days_of(visitor)
  for run in runs {
    shared = run.overlap(booking.period) else continue
    for day in shared.first..=shared.last {
      if missed?.has(day) != true { return true }
    }
  }

  false
}

// The days that are searched for another time to run, which are the year from a request's first.
pub fn year_from(first: Day) -> Period? { Period.between(first, try Day.of(first + max_days - 1)) }

// Returns the earliest dates within `horizon`, for as many days, on which all of `wanted` fits.
pub fn earliest_fit(bookings: [Booking], wanted: Booking, horizon: Period) -> Period? {
  claim if result is some(period) {
    horizon.has(period.first)
      and horizon.has(period.last)
      and period.day_count() == wanted.period.day_count()
      and every it in wanted.audience { fits(bookings, Booking { ..wanted, period }, it) }
  }

  var free_days = 0
  for i, load in peak_loads(bookings, wanted.audience, horizon) {
    free_days = if load + wanted.percent <= 100 { free_days + 1 } else { 0 }
    if free_days == wanted.period.day_count() {
      return Period { first: horizon.first + i + 1 - free_days, last: horizon.first + i }
    }
  }

  none
}
