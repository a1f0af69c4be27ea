// Why a request doesn't fit, and what would. This only explains, and capacity.stet decides.
import ../share/audience { Audience, Visitor }
import ../share/days { Days }
import ../share/period { Day, Period, max_days }
import ../share/visitor_days { VisitorDays }
import ./capacity { Booking, booked, daily_loads, fits }

// Returns, for each day of a period, the most that anyone in an audience has booked.
pub fn peak_loads(bookings: [Booking], audience: Audience, period: Period) -> List<Int> {
  claim result.size == period.day_count()
  claim every visitor in audience {
    every i in 0..result.size { booked(bookings, visitor, period.first + i) <= result[i] }
  }

  var peaks = List.filled(period.day_count(), 0)
  for visitor in audience {
    for i, load in daily_loads(bookings, visitor, period) { peaks[i] = max(peaks[i], load) }
  }

  peaks
}

// Returns the largest share that one kind of visitor has free on every day of a period.
pub fn room_for(bookings: [Booking], visitor: Visitor, period: Period) -> Int {
  100 - (daily_loads(bookings, visitor, period).max() else panic("a period has a day"))
}

// The visitor-days on which a request would be oversold.
pub type Shortage { period: Period, pub readonly days: VisitorDays }

pub fn Shortage.new(bookings: [Booking], wanted: Booking, refused: Audience) -> Shortage {
  Shortage { period: wanted.period, days: capacity.oversold(bookings, wanted.only_for(refused)) }
}

// Returns the runs of days on which anyone in an audience would be oversold.
pub fn Shortage.runs_for(self, audience: Audience) -> List<Period> {
  Days.among(@period, day => audience.any(visitor => @days.has(visitor, day))).runs()
}

// A booking is only in the way if it reaches someone on a day when they would be oversold.
pub fn Shortage.involves(self, booking: Booking) -> Bool {
  shared = booking.period.overlap(@period) else return false
  booking.audience.any(visitor => {
    oversold = @days.days_of(visitor) else return false
    missed = booking.missed.days_of(visitor)
    shared.any(day => oversold.has(day) and missed?.has(day) != true)
  })
}

// The days that are searched for another time to run, which are the year from a request's first.
pub fn year_from(first: Day) -> Period? { Period.between(first, try Day.of(first + max_days - 1)) }

// Returns the earliest dates within `horizon`, for as many days, on which all of `wanted` fits.
pub fn earliest_fit(bookings: [Booking], wanted: Booking, horizon: Period) -> Period? {
  claim if result is some(period) {
    horizon.has(period.first)
      and horizon.has(period.last)
      and period.day_count() == wanted.period.day_count()
      and every it in wanted.audience { fits(bookings, Booking { ..wanted, period }, it) }
  }

  var free_days = 0
  for i, load in peak_loads(bookings, wanted.audience, horizon) {
    free_days = if load + wanted.percent <= 100 { free_days + 1 } else { 0 }
    if free_days == wanted.period.day_count() {
      return Period { first: horizon.first + i + 1 - free_days, last: horizon.first + i }
    }
  }

  none
}
