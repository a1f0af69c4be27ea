// These scenes call the server directly, as anyone could.
import server/scenarios { anonymous, kill, start, wait }
import ./helpers {
  accepting, asia, book_around, cancel_as, europe, figures, flash, free_kinds, in_march, invited,
  march, offer_for, only_winner, open_office, quoted, race, second_offer_for, signed_in, spring,
}
import ./main { play }
import ./regions
import ./campaigns
import ./preview

with scenarios

test "five marketers race for 30% each, and exactly three get it" {
  play(() => {
    (ann, _) = open_office()
    marketers = ["cy", "di", "ed", "flo", "gus"].map(name => invited(name, :marketer).0)
    shown = offer_for(ann, march(8, 14, 30, [europe]))
    replies = race(marketers.map(it => it.new_call(accepting(shown))))
    expect replies.count(reply => reply.status() == 200) == 3
    expect free_kinds(ann, march(8, 14, 10, [europe])) == 6
    expect free_kinds(ann, march(8, 14, 11, [europe])) == 0
  })
}

test "of two requests that race for one kind of visitor, exactly one is booked" {
  play(() => {
    (ann, bo) = open_office()
    replies = race([
      ann.new_call(accepting(offer_for(ann, march(8, 14, 60, [europe], [:phone])))),
      bo.new_call(accepting(offer_for(bo, march(14, 20, 60, [europe], customers: [:new])))),
    ])
    expect replies[only_winner(replies, "Nothing was booked")].status() == 200
  })
}

test "an offer that has shrunk since it was shown books nothing" {
  play(() => {
    (ann, bo) = open_office()
    shown = offer_for(ann, march(8, 14, 60, [europe, asia]))
    _ = helpers.book(bo, "App", march(14, 20, 50, [asia], [:phone]))
    expect ann.send(accepting(shown)) fails e and e.message == offer_changed
    expect free_kinds(ann, march(8, 14, 100, [europe])) == 6
  })
}

test "an offer that has grown, or has the same size but other visitors, books nothing" {
  play(() => {
    (ann, bo) = open_office()
    in_the_way = helpers.book(bo, "App", march(14, 20, 50, [asia]))
    shown = offer_for(ann, march(8, 14, 60, [europe, asia]))
    cancel_as(bo, in_the_way)
    expect ann.send(accepting(shown)) fails e and e.message == offer_changed
    _ = helpers.book(bo, "App", march(14, 20, 50, [europe]))
    expect ann.send(accepting(shown)) fails e and e.message == offer_changed
    expect free_kinds(ann, march(8, 13, 100, [europe, asia])) == 12
  })
}

test "an offer that the caller made up books nothing" {
  play(() => {
    (ann, bo) = open_office()
    _ = helpers.book(bo, "Takeover", march(8, 14, 100, [asia]))
    forged = Offer {
      request: march(8, 14, 10, [each(europe, asia)]),
      audience: march(8, 14, 10, [asia]).segment.audience(),
    }

    expect ann.send(accepting(forged)) fails e and e.message == offer_changed
    expect helpers.book(ann, "Nobody", march(8, 14, 10, [asia])) fails e
      and e.message == "All of that audience is oversold, so there's nothing to book."
  })
}

test "a request that makes no sense is refused, with the reason" {
  play(() => {
    (ann, _) = open_office()
    signed_in("editor").send(Server.regions.set_retired(asia, true))
    too_long = Request {
      ..march(1, 1, 10, [europe]),
      last: time.Date { year: 2028, month: 3, day: 1 },
    }

    for (request, reason) in [
      (march(9, 8, 10, [europe]), "The last day can't be before the first."),
      (too_long, "A campaign can run for at most 366 days."),
      (march(8, 9, 10, [europe, europe]), "A request can't name a choice twice."),
      (march(8, 9, 10, [europe, 99]), "There's no such region."),
      (march(8, 9, 10, [europe, asia]), "Asia no longer takes bookings."),
      (
        march(8, 9, 10, [europe], []),
        "Choose at least one region, one device and one kind of customer.",
      ),
    ] {
      expect offer_for(ann, request) fails e and e.message == reason
      made_up = Offer { request, audience: request.segment.audience() }
      expect ann.send(accepting(made_up)) fails e and e.message == reason
    }
  })
}

test "an offer for today can't be taken tomorrow" {
  play(() => {
    (ann, _) = open_office()
    shown = offer_for(ann, march(1, 7, 10, [europe]))
    wait(15h)
    expect ann.send(accepting(shown)) fails e and e.message == "The first day has already passed."
  })
}

test "neither a viewer nor a stranger can book" {
  play(() => {
    ((ann, _), (viewer, _)) = (open_office(), invited("vi"))
    shown = offer_for(ann, march(8, 14, 10, [europe]))
    expect viewer.send(accepting(shown)) fails e and e.message.starts_with("Only marketers")
    expect anonymous().send(accepting(shown)) fails e and e.kind is :signed_out
    expect offer_for(anonymous(), shown.request) fails e and e.kind is :signed_out
  })
}

test "a campaign is booked once, even if the server crashes or its disk fails" {
  play(() => {
    (ann, bo) = open_office()
    shown = offer_for(ann, march(8, 14, 30, [europe]))
    same_call = ann.with_header("idempotency-key", "first-booking")
    _ = simulate(() => same_call.post_call(accepting(shown)))
    _ = same_call.send(accepting(shown))
    kill()
    start([])
    expect free_kinds(bo, march(8, 14, 70, [europe])) == 6
    expect free_kinds(bo, march(8, 14, 71, [europe])) == 0
  })
}

// ## Booking around the clashes

test "the second offer books one campaign, which holds nothing in its gap" {
  play(() => {
    (ann, bo) = open_office()
    _ = helpers.book(bo, "Flash", flash())
    id = book_around(ann, "Spring", spring())
    expect ann.send(Server.campaigns.list()).map(it => it.owner) == ["bo", "ann"]
    for (day, shown) in [(11, "Spring 40"), (12, "Flash 100"), (13, "Spring 40")] {
      mix = ann.send(Server.preview.mix(in_march(day), europe, :phone, :new)) else panic("no mix")
      expect mix.campaigns.map(it => Text("{it.banner.name} {it.percent}")).join(", ") == shown
    }

    expect figures(ann, europe) == [40, 40, 100, 40, 40, 40, 40]
    quote = quoted(bo, march(10, 16, 10, [europe]))
    expect quote.rivals.map(it => it.banner.name) == ["Flash"]

    wait(24h * 13)
    cancel_as(signed_in("ann"), id)
    expect figures(signed_in("bo"), europe) == [40, 40, 100, 40, 0, 0, 0]
  })
}

test "there's no second offer unless someone who is refused has room on some day" {
  play(() => {
    (ann, bo) = open_office()
    _ = helpers.book(bo, "Flash", flash())
    for request in [march(12, 12, 40, [europe, asia]), march(10, 16, 40, [asia]), flash()] {
      expect quoted(ann, request).second_offer is none
    }
  })
}

test "a second offer that has lost a visitor-day books nothing, though the first still stands" {
  play(() => {
    (ann, bo) = open_office()
    _ = helpers.book(bo, "Flash", flash())
    (first, second) = (offer_for(ann, spring()), second_offer_for(ann, spring()))
    _ = helpers.book(bo, "Tablets", march(14, 14, 70, [europe], [:tablet]))
    expect ann.send(accepting(second)) fails e and e.message == offer_changed
    expect ann.send(Server.campaigns.list()).size == 2
    _ = ann.send(accepting(first))
    expect figures(ann, europe) == [0, 0, 100, 0, 70, 0, 0]
  })
}

test "a second offer that has gained visitor-days, or has as many on other days, books nothing" {
  play(() => {
    (ann, bo) = open_office()
    in_the_way = helpers.book(bo, "Flash", flash())
    shown = second_offer_for(ann, spring())
    cancel_as(bo, in_the_way)
    expect ann.send(accepting(shown)) fails e and e.message == offer_changed
    _ = helpers.book(bo, "Flash", march(13, 13, 100, [europe]))
    expect ann.send(accepting(shown)) fails e and e.message == offer_changed
    expect figures(ann, europe) == [0, 0, 0, 100, 0, 0, 0]
  })
}

test "a second offer that the caller made up books nothing" {
  play(() => {
    (ann, bo) = open_office()
    _ = helpers.book(bo, "Flash", flash())
    shown = second_offer_for(ann, spring())
    for forged in [
      Offer { ..shown, left_out: none },
      Offer { ..shown, left_out: VisitorDays() },
      Offer { ..shown, audience: flash().segment.audience() },
      Offer { ..shown, request: march(13, 16, 40, [europe, asia]) },
    ] {
      expect ann.send(accepting(forged)) fails e and e.message == offer_changed
    }
  })
}
