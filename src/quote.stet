// The answer to a request: what's offered, what's oversold and why, and what else would fit.
import server/backend { Now, User }
import ../share/audience { Audience, Segment, Visitor, segments_of }
import ../share/period { Period }
import ./campaigns { Summary }
import ./capacity { Booking, Split }
import ./clashes { Shortage }
import ./requests { Offer, Request }
import ./roles { Role }
import ./state { State }

// The largest share that one kind of visitor has free on all of the requested days.
pub data Room { visitor: Visitor, percent: Int }

// One part of the refused audience, with the days on which any of it would be oversold.
pub data Clash { segment: Segment, days: List<Period> }

pub data Quote {
  offer: Offer,
  refused: Audience,
  rooms: List<Room>,
  clashes: List<Clash>,
  rivals: List<Summary>,  // the campaigns that are in the way
  later_fit: Period?,     // the next dates on which nobody would be refused
}

export query for_request(user: User, now: Now, db: State, request: Request) -> Quote {
  // Each kind of visitor in the request is either offered or refused, and nobody else is.
  claim if succeeds {
    every it: Visitor {
      (result.offer.audience.has(it) or result.refused.has(it)) == request.segment.has(it)
        and not (result.offer.audience.has(it) and result.refused.has(it))
    }
  }

  // Those who would be oversold are refused, and the rest are offered on the terms asked for.
  claim if succeeds {
    identical(result.offer.request, request)
      and result.offer.is_current(db)
      and every it in result.refused { request.oversells(db, it) }
  }

  // The clashes describe all of those who are refused, and nobody else.
  claim if succeeds {
    every it: Visitor {
      (any clash in result.clashes { clash.segment.has(it) }) == result.refused.has(it)
    }
  }

  // The page suggests the smallest free share, so nobody in the request may be left without one.
  claim if succeeds {
    every it: Visitor {
      (any room in result.rooms { room.visitor == it }) == request.segment.has(it)
    }
  }

  // No share that's shown as free, and no dates that are suggested, would oversell anyone.
  claim if succeeds {
    every room in result.rooms {
      every day in request.first.day_number()..=request.last.day_number() {
        db.booked(room.visitor, day) + room.percent <= 100
      }
    }
  }

  claim if succeeds and result.later_fit is some(period) {
    every it: Visitor {
      every day in period.first..=period.last {
        if request.segment.has(it) { db.booked(it, day) + request.percent <= 100 }
      }
    }
  }

  claim succeeds == (user.role >= Role.marketer.rank() and request.is_sensible(db, now))

  state.check_may_book(user)
  wanted = requests.checked(db, now, request)
  bookings = db.bookings_during(wanted.period)
  Split { offered, refused } = capacity.split(bookings, wanted)
  prove Offer { request, audience: offered }.is_current(db)
  shortage = Shortage(bookings, wanted, refused)
  rivals = db.campaigns_during(user, wanted.period)
    .filter(it => it.held() is some(held) and shortage.involves(held))

  Quote {
    offer: Offer { request, audience: offered },
    rooms: rooms_for(bookings, wanted),
    clashes: segments_of(refused).map(segment => Clash {
      days: clashes.oversold_days(bookings, wanted.only_for(segment.audience())),
      segment,
    }),
    rivals: campaigns.summarize_all(db, rivals, now),
    later_fit: if refused.is_empty() { none } else { later_fit(db, wanted) },
    refused,
  }
}

fn rooms_for(bookings: [Booking], wanted: Booking) -> List<Room> {
  claim every room in result {
    every day in wanted.period.first..=wanted.period.last {
      capacity.booked(bookings, room.visitor, day) + room.percent <= 100
    }
  }

  wanted.audience.map(visitor => Room {
    visitor,
    percent: clashes.room_for(bookings, visitor, wanted.period),
  })
}

fn later_fit(db: State, wanted: Booking) -> Period? {
  horizon = try clashes.year_from(wanted.period.first)
  clashes.earliest_fit(db.bookings_during(horizon), wanted, horizon)
}
