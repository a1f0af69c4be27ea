// These scenes use the screen where a marketer requests the banner.
import test_tabs { BrowserTab, css }
import time
import server/scenarios { TestClient, move_clock, wait }
import ./capacity { Percent }
import ./helpers {
  accepting, americas, asia, book, cancel_as, europe, figures, flash, in_march, invited, march,
  name_it, open_office, signed_in, spring,
}
import ./main { play }
import ./people
import ./regions
import ./requests { Offer, Request }

with scenarios, test_tabs

// Opens the Book screen, and enters a request's dates, share and regions.
fn asking_for(marketer: TestClient, request: Request) -> BrowserTab {
  tab = marketer.open_tab("/book?day={request.first}")
  tab.type("Last day", "{request.last}")
  tab.type("Share of appearances", "{request.percent}")
  for (id, name) in [(europe, "Europe"), (asia, "Asia"), (americas, "Americas")] {
    if not request.segment.regions.has(id) { tab.click("Remove: {name}") }
  }

  tab
}

fn everywhere(percent: Percent) -> Request { march(8, 14, percent, [europe, asia, americas]) }

// New customers on phones in Asia have 70% booked on March 10 and 11, and 50% on the 9th and 12th.
fn crowd(bo: TestClient) {
  _ = book(bo, "App", march(9, 12, 50, [asia], [:phone]))
  _ = book(bo, "Welcome", march(10, 11, 20, [asia, americas], customers: [:new]))
  _ = book(bo, "Weekend", march(13, 14, 5, [asia]))
}

test "the oversold part is described, and the rest is offered" {
  play(() => {
    (ann, bo) = open_office()
    crowd(bo)
    tab = asking_for(ann, everywhere(50))
    expect tab.is_visible("There's room for 17 of your 18 kinds of visitor")
    expect tab.texts(css(".square")).chunks(6).map(row => row.join(" "))
      == ["100% 100% 100% 100% 100% 100%", "80% 95% 80% 95% 30% 50%", "80% 100% 80% 100% 80% 100%"]
    expect tab.texts(css(".square.refused")) == ["30%"] and tab.count(css(".square.offered")) == 17
    expect tab.texts(css(".refused li > *"))
      == ["New customers on phone in Asia", "Clashes on Mar 10 – Mar 11, 2027"]
    expect tab.texts(css(".rivals li > *"))
      == ["App", "50% · Mar 9 – Mar 12, 2027 · bo", "Welcome", "20% · Mar 10 – Mar 11, 2027 · bo"]
    expect tab.texts(css(".offered li")) == [
      "Everyone in Europe and Americas",
      "New customers on desktop or tablet in Asia",
      "Returning customers in Asia",
    ]
  })
}

test "a lower share or later dates reach the whole audience" {
  play(() => {
    (ann, bo) = open_office()
    crowd(bo)
    tab = asking_for(ann, everywhere(50))
    (button, terms) = each(
      ("Lower to 30%", "30% of appearances, Mar 8 – Mar 14, 2027"),
      ("Move to Mar 12 – Mar 18, 2027", "50% of appearances, Mar 12 – Mar 18, 2027"),
    )
    tab.click(button)
    expect tab.is_visible("There's room for your whole audience")
    tab.click("Book this audience")
    expect tab.is_visible(terms)
  })
}

test "taking a suggestion keeps the keyboard's focus by the offer" {
  play(() => {
    (ann, bo) = open_office()
    crowd(bo)
    tab = asking_for(ann, everywhere(50))
    tab.set_network(:late_reply(2s), only: "quote/for_request")
    tab.press_in(each("Lower to 30%", "Move to Mar 12 – Mar 18, 2027"), "enter")
    wait(5s)
    expect tab.is_focused(css("#answer"))
    tab.press("tab")
    expect tab.is_focused("Book this audience")
  })
}

test "the Regions field has room for its hint" {
  play(() => {
    tab = asking_for(open_office().0, everywhere(50))
    for width in [390, 1280] {
      tab.resize(width, 800)
      expect tab.bounding_box(css("#regions")).width >= 120.0
    }
  })
}

test "the audience is chosen by region, device and customer" {
  play(() => {
    tab = asking_for(open_office().0, everywhere(50))
    tab.click("Clear")
    expect tab.is_visible("Choose at least one region, one device and one kind of customer.")
    tab.type(css("#regions"), "asi")
    tab.click(css("[role=option]", text: "Asia"))
    tab.click(css("label", text: "Tablet"))
    tab.click(css("label", text: "New"))
    expect tab.texts(css(".offered li")) == ["Returning customers on desktop or phone in Asia"]
  })
}

test "the slider sets the share, and dates that cross New Year show both years" {
  play(() => {
    tab = open_office().0.open_tab("/book?day=2027-12-28")
    tab.type("Share", "35")
    tab.click("Book this audience")
    expect tab.is_visible("35% of appearances, Dec 28, 2027 – Jan 3, 2028")
  })
}

test "a new request leaves out a retired region" {
  play(() => {
    (ann, _) = open_office()
    signed_in("editor").send(Server.regions.set_retired(asia, true))
    expect ann.open_tab("/book").texts(css("th[scope=row]")) == ["Europe", "Americas"]
  })
}

test "an audience that's sold out has no offer, and no lower share" {
  play(() => {
    (ann, bo) = open_office()
    _ = book(bo, "Takeover", march(8, 14, 100, [europe, asia, americas]))
    tab = asking_for(ann, everywhere(1))
    expect tab.is_visible("There's no room for any of this audience")
    expect tab.texts(css("#answer button")) == ["Move to Mar 15 – Mar 21, 2027"]
  })
}

test "later dates are suggested only if they end within 366 days of the requested start" {
  play(() => {
    (ann, bo) = open_office()
    (day, buttons): (Int, List<Text>) = each((22, ["Move to Feb 23 – Feb 29, 2028"]), (23, []))
    last = time.Date { year: 2028, month: 2, day }
    _ = book(bo, "Takeover", Request { ..march(1, 1, 100, [europe]), last })
    tab = asking_for(ann, march(1, 7, 25, [europe]))
    expect tab.is_visible("There's no room for any of this audience")
    expect tab.texts(css("#answer button")) == buttons
  })
}

test "each mistake in a request is explained" {
  play(() => {
    tab = asking_for(open_office().0, everywhere(50))
    tab.type("Share of appearances", "101")
    expect tab.is_visible("Enter both dates, and a share from 1 to 100, to see what's free.")
    tab.type("Share of appearances", "100")
    tab.type("Last day", "2027-03-07")
    expect tab.is_visible("The last day can't be before the first.")
    tab.type("First day", "2027-02-28")
    expect tab.is_visible("The first day has already passed.")
    expect invited("vi").0.open_tab("/book").has_text(css("main"), "Only marketers can book")
  })
}

// ## Accepting an offer

test "a marketer books the smaller audience" {
  play(() => {
    (ann, bo) = open_office()
    _ = book(bo, "Takeover", march(14, 14, 100, [asia]))
    tab = asking_for(ann, everywhere(50))
    name_it(tab, "Book the smaller audience")
    tab.click("teal")
    expect tab.is_visible("50% of appearances, Mar 8 – Mar 14, 2027")
    tab.click("Book it")
    expect tab.is_visible("Sale is booked.") and tab.address().starts_with("/campaigns/")
    expect tab.texts(css(".offered li")) == ["Everyone in Europe and Americas"]
    expect tab.texts(css(".gaps li > *")) == ["Everyone in Asia", "Mar 8 – Mar 14, 2027"]
    expect ann.send(Server.campaigns.list())[1].banner.color is :teal
  })
}

test "of two marketers who book together, the slower is shown a new offer" {
  play(() => {
    (ann, bo) = open_office()
    tab = asking_for(ann, everywhere(60))
    name_it(tab, "Book this audience")
    tab.set_network(:late_request(2s))
    tab.click("Book it")
    _ = book(bo, "App", march(9, 12, 50, [asia]))
    wait(10s)
    tab.set_network(:ok)
    expect tab.has_text(css("dialog"), "Nothing was booked") and tab.is_disabled("Book it")
    expect ann.send(Server.campaigns.list()).size == 1

    tab.click("Show the new offer")
    expect tab.texts(css("dialog .offered li")) == ["Everyone in Europe and Americas"]
    tab.click("Book it")
    expect ann.send(Server.campaigns.list())[1].reaches == "Everyone in Europe and Americas"
  })
}

test "a marketer is told if the rest is taken while they name their campaign" {
  play(() => {
    (ann, bo) = open_office()
    tab = asking_for(ann, everywhere(60))
    name_it(tab, "Book this audience")
    _ = book(bo, "App", march(9, 12, 50, [europe, asia, americas]))
    wait(5s)
    expect tab.is_visible("The rest of this audience has just been booked. Go back to see by whom.")
    expect tab.is_disabled("Book it")
  })
}

test "a marketer whose booking was saved with no reply isn't told that someone else took it" {
  play(() => {
    (ann, _) = open_office()
    tab = asking_for(ann, everywhere(60))
    name_it(tab, "Book this audience")
    tab.set_network(:lost_reply(1000))
    tab.click("Book it")
    wait(2m)
    expect ann.send(Server.campaigns.list()).map(it => it.owner) == ["ann"]
    expect not tab.has_text(css("dialog"), "Someone else")
  })
}

test "however their own change alters an offer, a marketer is told only what's known" {
  play(() => {
    (ann, _) = open_office()
    earlier = book(ann, "App", march(9, 12, 50, [asia]))
    tab = asking_for(ann, everywhere(60))
    name_it(tab, "Book the smaller audience")
    is_sent = each(false, true)
    if is_sent {
      tab.set_network(:late_request(2s))
      tab.click("Book it")
    }

    taken: List<Int> = each([], [europe], [europe, americas])
    if taken.is_empty() {
      cancel_as(ann, earlier)
    } else {
      _ = book(ann, "More", march(9, 12, 50, taken))
    }

    wait(10s)
    warning = if taken.size == 2 {
      "The rest of this audience has just been booked. Go back to see by whom."
    } else {
      "What's free has just changed."
    }

    expect not tab.screen().lower_ascii().contains("someone else")
    expect tab.is_visible(warning) and tab.is_disabled("Book it")
    expect tab.has_text(css("dialog"), "Nothing was booked") == is_sent
  })
}

test "a campaign is booked once, whatever the network does" {
  play(() => {
    (ann, _) = open_office()
    tab = asking_for(ann, everywhere(10))
    name_it(tab, "Book this audience")
    tab.set_network(each(:lost_request(1), :lost_reply(1), :repeat(5s)))
    tab.click("Book it")
    wait(45s)
    expect ann.send(Server.campaigns.list()).size == 1 and tab.address().starts_with("/campaigns/")

    tab.click("Book")
    tab.click("Book this audience")
    expect tab.value("Campaign name") == ""
  })
}

// ## Booking around the clashes

test "each offer says how much it gives, and the second says who is left out when" {
  play(() => {
    (ann, bo) = open_office()
    _ = book(bo, "Flash", flash())
    tab = asking_for(ann, spring())
    expect tab.texts(css(".offer button"))
      == ["Book the smaller audience", "Book around the clashes"]
    expect tab.texts(css(".tally")) == ["42 of 84 visitor-days", "78 of 84 visitor-days"]
    expect tab.texts(css(".offered li")) == ["Everyone in Asia"]
    expect tab.texts(css(".gaps li > *")) == ["Everyone in Europe", "Mar 12, 2027"]

    _ = book(bo, "App", march(15, 20, 70, [europe], [:phone]))
    _ = book(bo, "Points", march(1, 31, 60, [asia]))
    wait(5s)
    expect tab.texts(css(".tally")) == ["42 of 84 visitor-days", "74 of 84 visitor-days"]
    expect tab.texts(css(".gaps li > *")) == [
      "Everyone on desktop or tablet in Europe",
      "Mar 12, 2027",
      "Everyone on phone in Europe",
      "Mar 12, 2027; Mar 15 – Mar 16, 2027",
    ]
  })
}

test "either offer can stand alone" {
  play(() => {
    (ann, bo) = open_office()
    _ = book(bo, "Flash", flash())
    offers = css(".tally, .offer button")
    expect asking_for(ann, march(12, 12, 40, [europe, asia])).texts(offers)
      == ["6 of 12 visitor-days", "Book the smaller audience"]
    expect asking_for(ann, march(10, 16, 40, [asia])).texts(offers)
      == ["42 of 42 visitor-days", "Book this audience"]
    tab = asking_for(ann, march(12, 14, 40, [europe]))
    expect tab.texts(offers) == ["12 of 18 visitor-days", "Book around the clashes"]
    expect tab.is_visible("There's room on only some of your days")
    expect tab.texts(css(".part button")) == ["Move to Mar 13 – Mar 15, 2027"]
  })
}

test "a marketer whose second offer shrinks books nothing, and then takes the new one" {
  play(() => {
    (ann, bo) = open_office()
    _ = book(bo, "Flash", flash())
    tab = asking_for(ann, spring())
    name_it(tab, "Book around the clashes")
    expect tab.texts(css("dialog .tally")) == ["78 of 84 visitor-days"]
    tab.set_network(:late_request(2s))
    tab.click("Book it")
    _ = book(bo, "Tablets", march(14, 14, 70, [europe], [:tablet]))
    wait(10s)
    tab.set_network(:ok)
    expect tab.has_text(css("dialog"), "Nothing was booked") and tab.is_disabled("Book it")
    expect tab.is_visible("The new offer gives 76 of 84 visitor-days.")
    expect ann.send(Server.campaigns.list()).size == 2

    tab.click("Show the new offer")
    expect tab.texts(css("dialog .gaps small")) == ["Mar 12, 2027", "Mar 12, 2027; Mar 14, 2027"]
    tab.click("Book it")
    expect tab.is_visible("Sale is booked.")
    expect figures(ann, europe) == [40, 40, 100, 40, 70, 40, 40]
  })
}

test "if the clashes go while they name their campaign, the new offer is the whole request" {
  play(() => {
    (ann, bo) = open_office()
    in_the_way = book(bo, "Flash", flash())
    tab = asking_for(ann, spring())
    name_it(tab, "Book around the clashes")
    cancel_as(bo, in_the_way)
    wait(5s)
    expect tab.is_disabled("Book it")
    tab.click("Show the new offer")
    expect tab.texts(css("dialog .tally")) == ["84 of 84 visitor-days"]
    tab.click("Book it")
    expect figures(ann, europe) == [40, 40, 40, 40, 40, 40, 40]
  })
}

// ## A request that can no longer be booked

test "the form gives way to the reason only until a request can first be started" {
  play(() => {
    ((cy, cy_id), editor) = (invited("cy"), signed_in("editor"))
    tab = cy.open_tab("/book")
    expect tab.is_visible("Only marketers can book the banner. Ask an editor to make you one.")
    editor.send(Server.people.set_role(cy_id, :marketer))
    wait(5s)
    expect tab.is_visible("An editor has to list a region before anyone can book.")
    expect not tab.is_visible("Your request")
    editor.send(Server.regions.add("Europe"))
    wait(5s)
    expect tab.texts(css(".offered li")) == ["Everyone in Europe"]
    editor.send(Server.regions.set_retired(europe, true))
    wait(5s)
    expect tab.is_visible("Your request")
    check_refused(tab, "Europe no longer takes bookings.")
  })
}

// The reason is all that's left of the answer, and nothing else on the page has gone wrong.
fn check_refused(tab: BrowserTab, reason: Str) {
  expect tab.texts(css("#answer")) == [reason]
  expect tab.count(css(".square, .offer, dialog[open]")) == 0
  expect tab.screen().split_text(reason).list().size == 2
}

test "an open offer gives way to the reason while one of its regions is retired" {
  play(() => {
    ((ann, bo), editor) = (open_office(), signed_in("editor"))
    tab = asking_for(ann, spring())
    if each(false, true) { name_it(tab, "Book this audience") }
    editor.send(Server.regions.set_retired(asia, true))
    wait(5s)
    check_refused(tab, "Asia no longer takes bookings.")
    _ = book(bo, "Takeover", march(10, 16, 100, [europe]))
    wait(1m)
    check_refused(tab, "Asia no longer takes bookings.")

    editor.send(Server.regions.set_retired(asia, false))
    wait(5s)
    expect tab.is_visible("There's room for 6 of your 12 kinds of visitor")
    expect not tab.screen().contains("no longer") and not tab.is_visible("Book it")
  })
}

test "an open offer gives way to the reason once its first day has passed" {
  play(() => {
    (ann, _) = open_office()
    wait(14h + 59m)
    tab = asking_for(ann, march(1, 7, 40, [europe, asia]))
    expect tab.is_visible("There's room for your whole audience")
    if each(false, true) { name_it(tab, "Book this audience") }
    wait(65s)
    check_refused(tab, "The first day has already passed.")
    tab.type("First day", "2027-03-02")
    expect tab.texts(css(".tally")) == ["72 of 72 visitor-days"]
  })
}

test "an old offer doesn't come back while a request that can't be booked is edited" {
  play(() => {
    (_, (cy, cy_id), editor) = (open_office(), invited("cy", :marketer), signed_in("editor"))
    tab = asking_for(cy, spring())
    editor.send(
      each(Server.regions.set_retired(asia, true), Server.people.set_role(cy_id, :viewer))
    )
    wait(5s)
    tab.set_network(:late_reply(3s), only: "quote/for_request")
    tab.type("Share of appearances", "5")
    wait(1s)
    expect tab.count(css(".square, .offer")) == 0
  })
}

test "a booking that crosses with its region's retirement is reported as it went" {
  play(() => {
    ((ann, _), editor) = (open_office(), signed_in("editor"))
    (tab, is_in_time) = (asking_for(ann, spring()), each(false, true))
    name_it(tab, "Book this audience")
    tab.set_network(
      if is_in_time { :late_reply(3s) } else { :late_request(3s) },
      only: "requests/book",
    )
    tab.click("Book it")
    wait(1s)
    editor.send(Server.regions.set_retired(asia, true))
    wait(10s)
    expect ann.send(Server.campaigns.list()).size == if is_in_time { 1 } else { 0 }
    if is_in_time {
      expect tab.address().starts_with("/campaigns/")
    } else {
      expect tab.texts(css("#answer")) == ["Asia no longer takes bookings."]
    }
  })
}

// What can happen while Book is open. Only `choose` is done on that page.
type Event =
  | retire_asia
  | retire_all
  | restore_all
  | demote
  | promote
  | next_day
  | sell_out_europe
  | choose

type Events = List<Event> where it.size <= 8

test "whatever happens, an open request shows its current offer or else why it has none" (
  events: Events,
) {
  set_time_limit(5m)
  play(() => {
    ((_, bo), (cy, cy_id), editor) = (open_office(), invited("cy", :marketer), signed_in("editor"))
    tab = asking_for(cy, march(2, 20, 40, [europe, asia]))
    var retired = List<Int>(), is_viewer = false, today = 1, is_sold_out = false
    for event in events {
      match event {
        :retire_asia => if retired.is_empty() { retired = [asia] }
        :retire_all => retired = [europe, asia, americas]
        :restore_all => retired = []
        :demote | :promote => is_viewer = event is :demote
        :next_day => {
          move_clock(24h)
          today += 1
        }
        :sell_out_europe => if not is_sold_out and not retired.has(europe) {
          _ = book(bo, "Flash", flash())
          is_sold_out = true
        }
        :choose => if tab.is_visible("Book this audience") and not tab.is_visible("Book it") {
          tab.click("Book this audience")
        }
      }

      editor.send(Server.people.set_role(cy_id, if is_viewer { :viewer } else { :marketer }))
      for id in 1..=3 { editor.send(Server.regions.set_retired(id, retired.has(id))) }
      wait(5s)
      if is_viewer {
        check_refused(tab, "Only marketers can book the banner. Ask an editor to make you one.")
      } else if today > 2 {
        check_refused(tab, "The first day has already passed.")
      } else if retired.first() is some(id) {
        check_refused(tab, "{if id == asia { "Asia" } else { "Europe" }} no longer takes bookings.")
      } else {
        given: List<Int> = if is_sold_out { [114, 222] } else { [228] }
        expect tab.texts(css(".offer .tally")) == given.map(it => Text("{it} of 228 visitor-days"))
      }
    }
  })
}

test "the largest request is booked around every second day, and its screens open" {
  set_time_limit(5m)
  play(() => {
    ((ann, bo), editor) = (open_office(), signed_in("editor"))
    for number in 4..=50 { editor.send(Server.regions.add("Region {number}")) }
    everyone = march(1, 1, 100, List.filled_by(50, i => i + 1))
    for offset in 1..366 by 2 {
      day = in_march(1).plus_days(offset) else panic("it's within a year")
      request = Request { ..copy everyone, first: day, last: day }
      _ = bo.send(accepting(Offer { audience: request.segment.audience(), request }))
    }

    tab = ann.open_tab("/book")
    tab.type("Share of appearances", "1")
    tab.type("Last day", "2028-02-29")
    expect tab.texts(css(".tally")) == ["54,900 of 109,800 visitor-days"]
    name_it(tab, "Book around the clashes")
    tab.click("Book it")
    expect tab.address().starts_with("/campaigns/")
    expect tab.texts(css(".gaps span")) == ["Everyone in all regions"]
    expect tab.texts(css(".gaps small"))[0].split(';').list().size == 183
    tab.click("Calendar")
    expect tab.count(css(".daily-reach .reach-nobody")) == 15
  })
}
