// A campaign, as it's saved, and what the rest of the server asks about one.
import ../share/audience { Audience, Segment, Visitor }
import ../share/banner { Banner }
import ../share/days { Days }
import ../share/period { Day, Period }
import ../share/region { RegionId }
import ../share/visitor_days { VisitorDays }
import ./capacity { Booking, share_of }

// The saved fields say which visitor-days a campaign has, and not why it lacks the others.
// - `booking.audience` is everyone who has a day in it. A withdrawal keeps the days that have
//   passed, so that includes a withdrawn region in which it had already run.
// - `booking.missed` is the days that those visitors don't have. In a withdrawn region they include
//   the days that it gave up, and elsewhere they're gaps.
// - `refused` is the rest of the request, who have no day. In a withdrawn region they include those
//   who were booked and never ran, and elsewhere all of their days are gaps.
// - `cancellation` changes none of those, and only cuts short what it holds.
//
// So each of those fields has to be read with `withdrawn` or `cancellation`. The methods below do
// that, and other modules should ask them.
pub data Campaign {
  id: Text,
  owner_id: Text,
  banner: Banner,
  booking: Booking,
  refused: Audience,
  cancellation: Cancellation? = none,
  withdrawn: Set<RegionId> = Set(),
}

pub type Reason = Text where it.char_count() <= 300, "Keep the reason to 300 characters."

// `day` is the first on which the campaign no longer runs.
pub data Cancellation { by_id: Text, day: Day, reason: Reason }

pub table Status | label: Str {
  running        | "Running"
  upcoming       | "Upcoming"
  ended          | "Ended"
  canceled       | "Canceled"
}

pub fn Campaign.status(self, today: Day) -> Status {
  if @cancellation is not none { return :canceled }
  if today < @booking.period.first { return :upcoming }
  if today <= @booking.period.last { :running } else { :ended }
}

// ## Its request, which never changes

// Everyone who was asked for.
pub fn Campaign.requested(self) -> Audience { @booking.audience.union(@refused) }

pub spec fn Campaign.asked_for(self, visitor: Visitor, day: Int) -> Bool {
  @booking.period.has(day) and (@booking.audience.has(visitor) or @refused.has(visitor))
}

// ## What it holds, which is what counts toward 100%

// The percentage that a campaign takes from one kind of visitor on one day.
pub spec fn Campaign.share(self, visitor: Visitor, day: Int) -> Int {
  is_canceled = @cancellation is some(canceled) and canceled.day <= day
  if is_canceled { 0 } else { share_of(@booking, visitor, day) }
}

// Returns the part of its booking that a campaign still holds, which is none if it was canceled
// before it had run for a day.
pub fn Campaign.held(self) -> Booking? {
  claim every visitor: Visitor {
    every day: Int {
      @share(visitor, day) == (if result is some(it) { share_of(it, visitor, day) } else { 0 })
    }
  }

  canceled = @cancellation else return @booking
  Period { first, last } = @booking.period
  if canceled.day <= first { return none }
  Booking { ..@booking, period: Period { first, last: min(last, canceled.day - 1) } }
}

// Returns the days of a period on which a campaign runs, if there are any.
pub fn Campaign.days_within(self, period: Period) -> Period? { @held()?.period.overlap(period) }

pub fn Campaign.reaches(self, visitor: Visitor, day: Day) -> Bool {
  claim result == (@share(visitor, day) > 0)

  @booking.has(visitor, day) and @held() is some(it) and it.period.has(day)
}

// Whether a campaign holds any visitor-day from `today` on.
pub spec fn Campaign.has_days_left(self, today: Day) -> Bool {
  any it: Visitor {
    any day: Int { day >= today and @share(it, day) > 0 }
  }
}

// Whether a campaign holds visitor-days from `today` on, and all of them are in one region.
pub fn Campaign.runs_only_in(self, region: RegionId, today: Day) -> Bool {
  claim result
    == (@has_days_left(today) and every it: Visitor {
      every day: Int {
        if day >= today and @share(it, day) > 0 { it.region == region }
      }
    })

  held = @held() else return false
  remaining = held.audience.filter(it => held.last_day_for(it) is some(last) and last >= today)
  not remaining.is_empty() and remaining.all(it => it.region == region)
}

// ## Its current audience, which is the one that the screens show

// Everyone whom a campaign reaches on any day, in the regions that it hasn't left.
pub fn Campaign.current_audience(self) -> Audience {
  claim every it: Visitor { result.has(it) == @in_current_audience(it) }

  @outside_withdrawn(@booking.audience)
}

pub spec fn Campaign.in_current_audience(self, visitor: Visitor) -> Bool {
  @booking.audience.has(visitor) and not @withdrawn.has(visitor.region)
}

// The rest of its request in those regions, whom it reaches on no day.
pub fn Campaign.current_refused(self) -> Audience { @outside_withdrawn(@refused) }

// Returns those of `visitors` who aren't in a region from which a campaign has been withdrawn.
fn Campaign.outside_withdrawn(self, visitors: Audience) -> Audience {
  claim every it: Visitor {
    result.has(it) == (visitors.has(it) and not @withdrawn.has(it.region))
  }

  if @withdrawn.is_empty() { return visitors }  // A copy is quicker than building the set again.
  visitors.filter(it => not @withdrawn.has(it.region))
}

// Whether anyone in a segment is in a campaign's current audience, or was reached on one of these
// days in a region that it has since left.
pub fn Campaign.concerns(self, segment: Segment, days: Period) -> Bool {
  @booking.audience.any(it => {
    segment.has(it) and (not @withdrawn.has(it.region) or days.any(day => @booking.has(it, day)))
  })
}

// How much of its current audience a campaign reaches on one day.
pub type Reach = everyone | part | nobody

// Returns that for each of some days, which have to be ones on which the campaign runs.
pub fn Campaign.daily_reach(self, days: Period) -> List<Reach> {
  current = @current_audience()
  List.filled_by(days.day_count(), i => {
    day = days.first + i
    if current.all(it => @booking.has(it, day)) { return :everyone }

    // This counts the regions that it has since left, where it may have run that day.
    if @booking.audience.any(it => @booking.has(it, day)) { :part } else { :nobody }
  })
}

// ## Its gaps, which it asked for, didn't get and still wants

pub spec fn Campaign.has_gap(self, visitor: Visitor, day: Int) -> Bool {
  @asked_for(visitor, day)
    and share_of(@booking, visitor, day) == 0
    and not @withdrawn.has(visitor.region)
}

pub fn Campaign.gaps(self) -> VisitorDays {
  claim every it: Visitor {
    every day: Int { result.has(it, day) == @has_gap(it, day) }
  }

  VisitorDays.of(
    @visitors_with_gaps(),
    it => Days.among(@booking.period, day => not @booking.has(it, day)),
  )
}

// Returns those who may have a gap. Most campaigns have none, so this saves looking at each day.
pub fn Campaign.visitors_with_gaps(self) -> Audience {
  claim every it: Visitor {
    every day: Int {
      @has_gap(it, day)
        == (result.has(it) and @booking.period.has(day) and not @booking.has(it, day))
    }
  }

  incomplete = @requested().filter(it => not @booking.audience.has(it) or @booking.misses_days(it))
  @outside_withdrawn(incomplete)
}

// Whether anyone in its current audience has a gap.
pub fn Campaign.misses_days(self) -> Bool {
  @booking.audience.any(it => @booking.misses_days(it) and not @withdrawn.has(it.region))
}

// ## Changing whom it reaches

// Returns a campaign as it is once some of its gaps are filled.
pub fn Campaign.filled(self, gained: VisitorDays) -> Campaign {
  claim every it: Visitor {
    every day: Int {
      result.booking.has(it, day)
        == (@booking.has(it, day) or (@asked_for(it, day) and gained.has(it, day)))
    }
  }

  claim identical(result, Campaign { ..self, booking: result.booking, refused: result.refused })
  claim result.booking.period == @booking.period and result.booking.percent == @booking.percent
  claim every it: Visitor {
    (result.booking.audience.has(it) or result.refused.has(it))
      == (@booking.audience.has(it) or @refused.has(it))
  }

  claim result.booking.reaches_its_audience()

  request = Booking { ..@booking, audience: @requested(), missed: VisitorDays() }
  remaining = VisitorDays.of(request.audience, it => {
    Days.among(request.period, day => not @booking.has(it, day) and not gained.has(it, day))
  })

  booking = request.without(remaining)
  Campaign { ..self, refused: request.audience.difference(booking.audience), booking }
}

// Returns a campaign as it is once it has left a region. Days that have passed are never freed, so
// it keeps those.
pub fn Campaign.withdrawn_from(self, region: RegionId, today: Day) -> Campaign {
  claim identical(result, Campaign {
    ..self,
    booking: result.booking,
    refused: result.refused,
    withdrawn: result.withdrawn,
  })

  claim result.booking.period == @booking.period and result.booking.percent == @booking.percent
  claim every id: RegionId {
    result.withdrawn.has(id) == (@withdrawn.has(id) or id == region)
  }

  claim every it: Visitor {
    every day: Int {
      result.booking.has(it, day)
        == (@booking.has(it, day) and (it.region != region or day < today))
    }
  }

  claim every it: Visitor {
    (result.booking.audience.has(it) or result.refused.has(it))
        == (@booking.audience.has(it) or @refused.has(it))
      and (it.region == region or result.booking.audience.has(it) == @booking.audience.has(it))
  }

  period = @booking.period
  audience = @booking.audience.filter(it => {
    it.region != region or period.any(day => day < today and @booking.has(it, day))
  })

  missed = VisitorDays.of(audience, it => {
    Days.among(
      period,
      day => @booking.missed.has(it, day) or (it.region == region and day >= today),
    )
  })

  Campaign {
    ..self,
    refused: @requested().difference(audience),
    booking: Booking { ..@booking, audience, missed },
    withdrawn: @withdrawn.union(Set.of([region])),
  }
}
