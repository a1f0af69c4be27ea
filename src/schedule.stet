// Reading what's booked, and changing it without overselling anyone.
part of state

// The campaign that's saved under an id, for other modules' claims.
pub spec fn State.saved(self, id: Str) -> Campaign? { @campaigns.row(id) }

// No campaign but this one has been added, changed or removed.
pub spec fn State.differs_only_at(self, earlier: State, id: Str) -> Bool {
  every other: Text {
    other == id or identical(@saved(other), earlier.saved(other))
  }
}

// What all of the saved campaigns take from one kind of visitor on one day.
pub spec fn State.booked(self, visitor: Visitor, day: Int) -> Int {
  @campaigns.entries().sum(((_, saved)) => saved.share(visitor, day))
}

// The campaigns that take any of that.
pub spec fn State.reaching(self, visitor: Visitor, day: Int) -> [Campaign] {
  @campaigns.entries().map(((_, saved)) => saved).filter(it => it.share(visitor, day) > 0)
}

// The calendar's main rule.
pub spec fn State.is_never_oversold(self) -> Bool {
  every visitor: Visitor {
    every day: Int { @booked(visitor, day) <= 100 }
  }
}

pub proof fn new_calendar_is_never_oversold() { claim State {}.is_never_oversold() }

// Returns every booking that's held on any day of a period.
pub fn State.bookings_during(self, period: Period) -> List<Booking> {
  claim every visitor: Visitor {
    every day in period.first..=period.last {
      capacity.booked(result, visitor, day) == @booked(visitor, day)
    }
  }

  @bookings_between(period.first, period.last)
}

// The same for any run of days, which may be longer than a period can be.
pub fn State.bookings_between(self, first: Int, last: Int) -> List<Booking> {
  claim every visitor: Visitor {
    every day in first..=last {
      capacity.booked(result, visitor, day) == @booked(visitor, day)
    }
  }

  rows = @campaigns.all().to_list()
  var found = List<Booking>()
  for done, (_, saved) in rows {
    invariant every visitor: Visitor {
      every day in first..=last {
        capacity.booked(found, visitor, day)
          == rows[..done].sum(((_, it)) => it.share(visitor, day))
      }
    }

    if saved.held() is some(held) and first <= held.period.last and held.period.first <= last {
      found.push(held)
    }
  }

  found
}

// Returns whether anyone in a saved booking's audience is beyond 100% on one of its days.
fn State.is_oversold(self, booking: Booking) -> Bool {
  bookings = @bookings_during(booking.period)
  booking.audience.any(visitor => {
    capacity.daily_loads(bookings, visitor, booking.period).any(load => load > 100)
  })
}

// `capacity.fits`, said of the saved campaigns.
pub spec fn State.fits(self, wanted: Booking, visitor: Visitor) -> Bool {
  every day in wanted.period.first..=wanted.period.last {
    @booked(visitor, day) + wanted.percent <= 100
  }
}

// Saves a campaign for as much of `wanted` as one kind of offer gives, and returns it.
pub fn State.book(
  edit self,
  id: Str,
  owner_id: Str,
  banner: Banner,
  wanted: Booking,
  kind: OfferKind,
) -> Campaign {
  claim if (old self).is_never_oversold() { @is_never_oversold() }
  claim identical(@campaigns.row(id), some(result))
  claim result.booking.period == wanted.period and result.booking.percent == wanted.percent

  // It reaches exactly those in the request who had room.
  claim if kind is :every_day {
    every it: Visitor {
      result.booking.audience.has(it) == (wanted.audience.has(it) and (old self).fits(wanted, it))
    }
  }

  claim if kind is :around_clashes {
    result.booking.reaches_its_audience() and every it: Visitor {
      every day: Int {
        result.booking.has(it, day)
          == (wanted.has(it, day) and (old self).booked(it, day) + wanted.percent <= 100)
      }
    }
  }

  // It records the rest as refused.
  claim every it: Visitor {
    result.refused.has(it) == (wanted.audience.has(it) and not result.booking.audience.has(it))
  }

  others = @bookings_during(wanted.period)
  booking = match kind {
    :every_day => wanted.only_for(capacity.split(others, wanted).offered)
    :around_clashes => wanted.without(capacity.oversold(others, wanted))
  }

  refused = wanted.audience.difference(booking.audience)
  booked = Campaign { id, owner_id, banner, booking, refused }
  @campaigns.insert(id, booked)
  booked
}

pub spec fn State.can_fill(self, saved: Campaign, today: Day, visitor: Visitor, day: Int) -> Bool {
  saved.has_gap(visitor, day)
    and saved.cancellation is none
    and day >= today
    and @regions.row(visitor.region)?.is_retired == false
    and @booked(visitor, day) + saved.booking.percent <= 100
}

// Returns those of a campaign's gaps that could be filled now.
pub fn State.free_gaps(self, saved: Campaign, today: Day) -> VisitorDays {
  claim every it: Visitor {
    every day: Int { result.has(it, day) == @can_fill(saved, today, it, day) }
  }

  booking = saved.booking
  waiting = saved.visitors_with_gaps().filter(it => @regions.get(it.region)?.is_retired == false)
  if waiting.is_empty() or saved.status(today) is :canceled | :ended { return VisitorDays() }
  oversold = capacity.oversold(@bookings_during(booking.period), booking.only_for(waiting))
  VisitorDays.of(waiting, it => {
    Days.among(
      booking.period,
      day => day >= today and not booking.has(it, day) and not oversold.has(it, day),
    )
  })
}

// Gives a campaign all of its gaps that are free, and returns them.
pub fn State.fill_gaps(edit self, id: Str, today: Day) -> VisitorDays {
  claim if (old self).is_never_oversold() { @is_never_oversold() }
  claim if keeps_terms((old self).saved(id), @saved(id)) returns is_kept { is_kept }
  claim (old self).saved(id) is some(was) and @saved(id) is some(now) and every it: Visitor {
    every day: Int {
      result.has(it, day) == (old self).can_fill(was, today, it, day)
        and now.share(it, day)
          == was.share(it, day) + (if result.has(it, day) { was.booking.percent } else { 0 })
    }
  }

  claim (old self).saved(id) is some(was)
    and @saved(id) is some(now)
    and is_fair_change(was, now, today)

  saved = @campaigns.get(id) else panic("the caller has just found it")
  free = @free_gaps(saved, today)
  @campaigns.put(id, saved.filled(free))
  free
}

pub fn State.withdraw(edit self, id: Str, region: RegionId, today: Day) {
  claim if keeps_terms((old self).saved(id), @saved(id)) returns is_kept { is_kept }
  claim every it: Visitor {
    every day: Int { @booked(it, day) <= (old self).booked(it, day) }
  }

  claim if (old self).saved(id) is some(was)
      and was.has_days_left(today)
      and not was.runs_only_in(region, today) {
    @saved(id) is some(now) and now.has_days_left(today)
  }

  saved = @campaigns.get(id) else panic("the caller has just found it")
  @campaigns.put(id, saved.withdrawn_from(region, today))
}

pub fn State.set_banner(edit self, id: Str, banner: Banner) {
  saved = @campaigns.get(id) else panic("the caller has just found it")
  @campaigns.put(id, Campaign { ..saved, banner })
}

pub fn State.cancel(edit self, id: Str, cancellation: Cancellation) {
  saved = @campaigns.get(id) else panic("the caller has just found it")
  @campaigns.put(id, Campaign { ..saved, cancellation })
}
