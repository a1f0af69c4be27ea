// The quote for a request: what's offered, what's oversold and why, and what else would fit.
import server/backend { Now, User }
import ../share/audience { Audience, Segment, Visitor, segments_of }
import ../share/period { Period }
import ../share/visitor_days { VisitorDays }
import ./campaigns { Summary }
import ./capacity { Booking, Split }
import ./clashes { Shortage }
import ./requests { Offer, Request }
import ./roles { Role }
import ./state { State }

// The largest share that one kind of visitor has free on all of the requested days.
pub data Room { visitor: Visitor, percent: Int }

// One part of the refused audience, with the days on which any of it would be oversold.
pub data Clash { segment: Segment, days: List<Period> }

pub data Quote {
  offer: Offer,
  second_offer: Offer?,  // which books around the clashes
  refused: Audience,
  rooms: List<Room>,
  clashes: List<Clash>,
  rivals: List<Summary>,  // the campaigns that are in the way
  later_fit: Period?,     // the next dates on which nobody would be refused
}

// A request can stop being bookable while it's on the screen. A page keeps the last result of a
// query that fails, so the reason has to be a result too.
pub type Answer = quoted(Quote) | unbookable(reason: Text)

export query for_request(user: User, now: Now, db: State, request: Request) -> Answer {
  claim succeeds == (user.role >= Role.marketer.rank())
  claim if succeeds { (result is :quoted(_)) == request.is_sensible(db, now) }
  claim if succeeds and result is :quoted(sent) {
    if quote_for(user, now, db, request) returns made { identical(sent, made) }
  }

  state.check_may_book(user)
  :quoted(quote_for(user, now, db, request) catch problem { return :unbookable(problem.message) })
}

fn quote_for(user: User, now: Now, db: State, request: Request) -> Quote {
  // Each kind of visitor in the request is either offered or refused, and nobody else is.
  claim if succeeds {
    every it: Visitor {
      (result.offer.audience.has(it) or result.refused.has(it)) == request.segment.has(it)
        and not (result.offer.audience.has(it) and result.refused.has(it))
    }
  }

  // Those who would be oversold are refused, and the rest are offered on the terms asked for.
  claim if succeeds {
    identical(result.offer.request, request)
      and result.offer.left_out is none
      and result.offer.is_current(db)
      and every it in result.refused { request.oversells(db, it) }
  }

  // There's a second offer exactly when someone who is refused has room on some day.
  claim if succeeds {
    (result.second_offer is not none) == any it in result.refused {
      any day: Int { request.fits_on(db, it, day) }
    }
  }

  // It has the terms that were asked for, and it can be accepted.
  claim if succeeds and result.second_offer is some(second) {
    identical(second.request, request) and second.is_current(db) and not second.audience.is_empty()
  }

  // On each day, those whom it includes and leaves out never overlap, and together they equal the
  // request. It leaves out only those who'd be oversold that day, and includes none of them.
  claim if succeeds and result.second_offer is some(second) {
    second.left_out is some(left_out) and every it: Visitor {
      every day: Int {
        not (second.gives(it, day) and left_out.has(it, day))
          and (second.gives(it, day) or left_out.has(it, day)) == request.has(it, day)
          and (if left_out.has(it, day) { db.booked(it, day) + request.percent > 100 })
          and (if second.gives(it, day) { db.booked(it, day) + request.percent <= 100 })
      }
    }
  }

  // The clashes describe all of those who are refused, and nobody else.
  claim if succeeds {
    every it: Visitor {
      (any clash in result.clashes { clash.segment.has(it) }) == result.refused.has(it)
    }
  }

  // The page suggests the smallest free share, so nobody in the request may be left without one.
  claim if succeeds {
    every it: Visitor {
      (any room in result.rooms { room.visitor == it }) == request.segment.has(it)
    }
  }

  // No share that's shown as free, and no dates that are suggested, would oversell anyone.
  claim if succeeds {
    every room in result.rooms {
      every day in request.first.day_number()..=request.last.day_number() {
        db.booked(room.visitor, day) + room.percent <= 100
      }
    }
  }

  claim if succeeds and result.later_fit is some(period) {
    every it: Visitor {
      every day in period.first..=period.last {
        if request.segment.has(it) { db.booked(it, day) + request.percent <= 100 }
      }
    }
  }

  claim succeeds == request.is_sensible(db, now)

  wanted = requests.checked(db, now, request)
  bookings = db.bookings_during(wanted.period)
  Split { offered, refused } = capacity.split(bookings, wanted)
  prove Offer { request, audience: offered }.is_current(db)
  shortage = Shortage(bookings, wanted, refused)
  rivals = db.campaigns_during(user, wanted.period)
    .filter(it => it.held() is some(held) and shortage.involves(held))

  Quote {
    offer: Offer { request, audience: offered },
    second_offer: second_offer(request, wanted, refused, shortage.days),
    rooms: rooms_for(bookings, wanted),
    clashes: segments_of(refused)
      .map(segment => Clash { days: shortage.runs_for(segment.audience()), segment }),
    rivals: campaigns.summarize_all(db, rivals, now),
    later_fit: if refused.is_empty() { none } else { later_fit(db, wanted) },
    refused,
  }
}

fn second_offer(
  request: Request,
  wanted: Booking,
  refused: Audience,
  left_out: VisitorDays,
) -> Offer? {
  audience = wanted.audience_without(left_out)
  if not audience.has_any(refused) { return none }
  Offer { request, audience, left_out }
}

fn rooms_for(bookings: [Booking], wanted: Booking) -> List<Room> {
  claim every room in result {
    every day in wanted.period.first..=wanted.period.last {
      capacity.booked(bookings, room.visitor, day) + room.percent <= 100
    }
  }

  wanted.audience.map(visitor => Room {
    visitor,
    percent: clashes.room_for(bookings, visitor, wanted.period),
  })
}

fn later_fit(db: State, wanted: Booking) -> Period? {
  horizon = try clashes.year_from(wanted.period.first)
  clashes.earliest_fit(db.bookings_during(horizon), wanted, horizon)
}
