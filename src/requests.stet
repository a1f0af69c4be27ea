// Booking the banner. A marketer is offered the part of their request that fits (quote.stet), and
// accepts that here.
import calls { Seen }
import time
import server/backend { Tx, User }
import ../share/audience { Audience, Segment, Visitor }
import ../share/banner { Banner }
import ../share/offer_kind { OfferKind }
import ../share/period { Period, date_of, max_days }
import ../share/visitor_days { VisitorDays }
import ./campaign { Campaign }
import ./capacity { Booking, Percent }
import ./roles { Role }
import ./state { State }

pub data Request { first: time.Date, last: time.Date, percent: Percent, segment: Segment }

pub spec fn Request.has_dates_of(self, period: Period) -> Bool {
  date_of(period.first) == @first and date_of(period.last) == @last
}

// Whether a request gets a quote, even one in which all of it is oversold. Any other request gets
// the reason that `checked` gives.
pub spec fn Request.is_sensible(self, db: State, now: Moment) -> Bool {
  (first, last) = (@first.day_number(), @last.day_number())
  db.today(now) <= first <= last
    and last - first + 1 <= 366
    and not @segment.has_repeats()
    and (every id in @segment.regions { db.regions.row(id) is some(it) and not it.is_retired })
    and (any it: Visitor { @segment.has(it) })
}

// Whether a request would take one kind of visitor past 100% on one of its days.
pub spec fn Request.oversells(self, db: State, visitor: Visitor) -> Bool {
  any day in @first.day_number()..=@last.day_number() { db.booked(visitor, day) + @percent > 100 }
}

pub spec fn Request.has(self, visitor: Visitor, day: Int) -> Bool {
  @segment.has(visitor) and @first.day_number() <= day <= @last.day_number()
}

// Whether a visitor-day is in a request, and has room for its full share.
pub spec fn Request.fits_on(self, db: State, visitor: Visitor, day: Int) -> Bool {
  @has(visitor, day) and db.booked(visitor, day) + @percent <= 100
}

// What a marketer agrees to. `audience` is everyone in their request who'd be reached on any day.
// Only an offer that goes around the clashes has `left_out`, which is each requested visitor-day
// that it doesn't give.
pub data Offer { request: Request, audience: Audience, left_out: VisitorDays? = none }

pub fn Offer.kind(self) -> OfferKind {
  if @left_out is none { :every_day } else { :around_clashes }
}

pub spec fn Offer.gives(self, visitor: Visitor, day: Int) -> Bool {
  @audience.has(visitor)
    and @request.first.day_number() <= day <= @request.last.day_number()
    and not (@left_out is some(left_out) and left_out.has(visitor, day))
}

// Whether an offer is just what its kind would give now.
pub spec fn Offer.is_current(self, db: State) -> Bool {
  match @left_out {
    none => every it: Visitor {
      @audience.has(it) == (@request.segment.has(it) and not @request.oversells(db, it))
    }
    some(left_out) => every it: Visitor {
      @audience.has(it) == (any day: Int { @request.fits_on(db, it, day) }) and every day: Int {
        left_out.has(it, day) == (@request.has(it, day) and not @request.fits_on(db, it, day))
      }
    }
  }
}

fn Offer.describes(self, booked: Campaign) -> Bool {
  claim result
    == ((every it: Visitor { @audience.has(it) == booked.in_current_audience(it) })
      and if @left_out is some(left_out) {
        every it: Visitor {
          every day: Int { left_out.has(it, day) == booked.has_gap(it, day) }
        }
      })

  @audience == booked.current_audience()
    and not (@left_out is some(left_out) and not left_out.same_as(booked.gaps()))
}

// Returns the new campaign's id. The offer comes from the browser, so it's only compared
// with what fits now. A failure undoes the booking.
export mutation book(
  user: User,
  edit db: State,
  edit tx: Tx,
  seen: Seen<Offer>,
  banner: Banner,
) -> Text {
  // What's saved is the offer that was agreed to: its dates, its share and exactly its audience.
  claim if succeeds {
    db.saved(result) is some(saved)
      and saved.id == result
      and saved.owner_id == user.id
      and saved.banner == banner
      and saved.cancellation is none
      and seen.value.request.has_dates_of(saved.booking.period)
      and saved.booking.percent == seen.value.request.percent
      and every it: Visitor {
        saved.booking.audience.has(it) == seen.value.audience.has(it)
      }
  }

  // It holds exactly the visitor-days that were offered, and the rest of the request is its
  // left_out.
  claim if succeeds {
    db.saved(result) is some(saved) and every it: Visitor {
      every day: Int {
        (saved.share(it, day) > 0) == seen.value.gives(it, day)
          and saved.asked_for(it, day) == seen.value.request.has(it, day)
      }
    }
  }

  // That campaign is new, and no other changes.
  claim if succeeds {
    (old db).saved(result) is none and db.differs_only_at(old db, result)
  }

  // The rules would all hold if every booking were refused, so this says exactly which aren't.
  claim succeeds
    == (user.role >= Role.marketer.rank()
      and seen.value.request.is_sensible(old db, tx.now)
      and seen.value.is_current(old db)
      and not seen.value.audience.is_empty())

  state.check_may_book(user)
  offer = seen.value
  wanted = checked(db, tx.now, offer.request)
  booked = db.book(tx.new_id(), user.id, banner, wanted, offer.kind())

  // `State.book` speaks of a Booking, and the claims above speak of the Request. These steps say
  // what was saved in the Request's terms, which is how `is_current` says it.
  prove every it: Visitor {
    every day: Int { booked.asked_for(it, day) == offer.request.has(it, day) }
  }

  prove every it: Visitor {
    match offer.kind() {
      :every_day => booked.booking.audience.has(it)
        == (offer.request.segment.has(it) and not offer.request.oversells(old db, it))
      :around_clashes => (every day: Int {
        booked.booking.has(it, day) == offer.request.fits_on(old db, it, day)
      })
        and booked.booking.audience.has(it)
          == any day: Int { offer.request.fits_on(old db, it, day) }
    }
  }

  if not offer.describes(booked) {
    fail calls.invalid(offer_changed).with_code("changed_elsewhere")
  }

  if offer.audience.is_empty() {
    fail calls.invalid("All of that audience is oversold, so there's nothing to book.")
  }

  booked.id
}

const offer_changed = "Nothing was booked, since what's free has just changed. Check the new offer."

// Returns the booking that a request asks for, or says what's wrong with it.
pub fn checked(db: State, now: Moment, request: Request) -> Booking {
  claim succeeds == request.is_sensible(db, now)
  claim if succeeds {
    request.has_dates_of(result.period)
      and result.period.first == request.first.day_number()
      and result.period.last == request.last.day_number()
      and result.percent == request.percent
      and result.missed.is_empty()
      and every it: Visitor { result.audience.has(it) == request.segment.has(it) }
  }

  (first, last) = (request.first.day_number(), request.last.day_number())
  if first < db.today(now) { fail calls.invalid("The first day has already passed.") }
  if last < first {
    fail calls.invalid("The last day can't be before the first.")
  }

  period = Period.between(first, last)
    else fail calls.invalid("A campaign can run for at most {max_days} days.")

  // Without this, a caller could keep the server busy with very long lists.
  if request.segment.has_repeats() { fail calls.invalid("A request can't name a choice twice.") }
  for id in request.segment.regions {
    region = db.region(id)
    if region.is_retired {
      fail calls.invalid("{region.name} no longer takes bookings.")
    }
  }

  audience = request.segment.audience()
  if audience.is_empty() {
    fail calls.invalid("Choose at least one region, one device and one kind of customer.")
  }

  // Naming someone who's in the request saves the prover a long search.
  prove request.segment.has(audience.keys()[0])
  Booking { period, percent: request.percent, audience }
}
