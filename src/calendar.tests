import test_tabs { BrowserTab, css }
import server/scenarios { anonymous, wait }
import ./helpers {
  americas, asia, book, book_around, cancel_as, europe, flash, march, open_office, signed_in,
  spring, withdraw_as,
}
import ./main { play }
import ./regions
import ./requests { Request }

with scenarios, test_tabs

// The figures in the first week of a region's row, with a dot for an empty square.
fn first_week(tab: BrowserTab, row: Int) -> Text {
  squares = tab.texts(css(".regions tr:nth-child({row + 1}) .square"))
  squares[..7].map(it => if it.is_empty() { Text(".") } else { copy it }).join(" ")
}

// Each campaign's name, with the days that its bar covers.
fn bars(tab: BrowserTab) -> List<Text> {
  var found = List<Text>()
  for i, name in tab.texts(css(".campaigns .label a")) {
    (skipped, covered) = (span(tab, i, "before"), span(tab, i, "during"))
    found.push("{name} {skipped + 1}-{skipped + covered}")
  }

  found
}

fn span(tab: BrowserTab, bar: Int, class: Str) -> Int {
  cell = css(".campaigns tr:nth-child({bar + 2}) .{class}")
  if tab.count(cell) == 0 { return 0 }
  tab.attribute(cell, "colspan")?.to_int() else panic("it has no colspan")
}

test "the squares add up only what reaches the same kind of visitor, and follow the filters" {
  play(() => {
    (ann, bo) = open_office()
    _ = book(bo, "App", march(3, 6, 70, [europe], [:phone]))
    _ = book(ann, "Sale", march(2, 4, 60, [europe], [:desktop]))
    _ = book(ann, "Points", march(4, 5, 25, [europe, asia], customers: [:returning]))
    tab = bo.open_tab("/")
    expect tab.is_visible("March 2027") and tab.texts(css("th[aria-current] b")) == ["1"]
    expect first_week(tab, 1) == ". 60 70 95 95 70 ." and first_week(tab, 2) == ". . . 25 25 . ."
    expect bars(tab) == ["Sale 2-4", "App 3-6", "Points 4-5"]
    expect tab.texts(css(".bar b")) == ["60%", "70%", "25%"]
    expect tab.texts(css(".bar span")) == ["Everyone on phone in Europe"]

    tab.type("Device", "Desktop")
    expect first_week(tab, 1) == ". 60 60 85 25 . ." and bars(tab) == ["Sale 2-4", "Points 4-5"]
    tab.type("Region", "Asia")
    expect tab.texts(css(".regions .label")) == ["Asia"] and bars(tab) == ["Points 4-5"]
    tab.type("Customer", "New")
    expect tab.is_visible("None reaches these visitors this month.")

    tab.visit("/")
    tab.click("Europe, Mar 4: 95% booked")
    expect tab.is_visible("A returning customer on a phone in Europe")
    expect tab.value("Date") == "2027-03-04"
  })
}

test "only a day that's sold out gets the strongest shade" {
  play(() => {
    (ann, _) = open_office()
    _ = book(ann, "Sale", march(1, 2, 99, [europe]))
    _ = book(ann, "App", march(2, 3, 1, [europe]))
    tab = ann.open_tab("/")
    expect [1, 3, 4].map(shade => tab.texts(css(".heat-{shade}")).join(" ")) == ["1", "99", "100"]
  })
}

test "a bar is cut at the end of the month, and on the day that it was canceled" {
  play(() => {
    (ann, _) = open_office()
    april_2 = time.Date { year: 2027, month: 4, day: 2 }
    _ = book(ann, "Easter", Request { ..march(29, 29, 40, [europe]), last: april_2 })
    id = book(ann, "Sale", march(1, 9, 30, [europe]))
    wait(48h)
    cancel_as(ann, id)
    tab = ann.open_tab("/")
    expect bars(tab) == ["Sale 1-2", "Easter 29-31"] and first_week(tab, 1) == "30 30 . . . . ."
    tab.click("Next month")
    expect tab.is_visible("April 2027") and tab.count(css("thead th")) == 30
    expect bars(tab) == ["Easter 1-2"] and first_week(tab, 1) == "40 40 . . . . ."
    tab.click("This month")
    tab.click("Previous month")
    expect tab.is_visible("February 2027") and bars(tab).is_empty()
  })
}

// How much of its audience the first bar shows as reached on each of its days.
fn daily_marks(tab: BrowserTab) -> Text {
  marks = ".campaigns tr:nth-child(2) .daily-reach i"
  classes = List.filled_by(tab.count(css(marks)), i => {
    tab.attribute(css("{marks}:nth-child({i + 1})"), "class") else panic("it has no class")
  })

  classes.join(" ").replace("reach-", "")
}

test "a bar tells apart the days on which it reaches all, some or none of its audience" {
  play(() => {
    (ann, bo) = open_office()
    _ = book(bo, "Flash", flash())
    _ = book(bo, "Takeover", march(16, 16, 100, [europe, asia]))
    _ = book_around(ann, "Spring", spring())
    tab = ann.open_tab(each("/", "/?region=1"))
    expect bars(tab) == ["Spring 10-16", "Flash 12-12", "Takeover 16-16"]
    expect daily_marks(tab) == "everyone everyone part everyone everyone everyone nobody"
    expect tab.texts(css(".bar span")) == ["Everyone in Europe and Asia. Some of them miss days"]
    expect tab.is_visible("ann · some miss days") and tab.count(css(".daily-reach")) == 1
    expect tab.count(css(".legend small")) == 3
  })
}

test "a bar starts on a day that reaches nobody, and ignores those whom it never reaches" {
  play(() => {
    (ann, bo) = open_office()
    in_the_way = [book(bo, "Flash", flash()), book(bo, "Takeover", march(12, 14, 100, [asia]))]
    _ = book_around(ann, "Sale", march(12, 14, 40, each([europe], [europe, asia])))
    for id in in_the_way { cancel_as(bo, id) }
    tab = ann.open_tab("/")
    expect bars(tab) == ["Sale 12-14"] and daily_marks(tab) == "nobody everyone everyone"
    expect tab.name_of(css(".daily-reach i:first-child")) == "Mar 12: Reaches nobody"
  })
}

test "a bar's marks stay with their days in the next month" {
  play(() => {
    (ann, bo) = open_office()
    april_2 = time.Date { year: 2027, month: 4, day: 2 }
    _ = book(bo, "Flash", Request { ..flash(), first: april_2, last: april_2 })
    _ = book_around(ann, "Easter", Request { ..march(29, 29, 40, [europe]), last: april_2 })
    tab = ann.open_tab("/")
    expect daily_marks(tab) == "everyone everyone everyone"
    tab.click("Next month")
    expect daily_marks(tab) == "everyone nobody"
  })
}

test "a withdrawn region has a campaign's bar only in a month in which it ran there" {
  play(() => {
    april_2 = time.Date { year: 2027, month: 4, day: 2 }
    (ann, _) = open_office()
    id = book(ann, "Sale", Request { ..march(1, 1, 30, [europe, asia, americas]), last: april_2 })
    withdraw_as(ann, id, americas)
    wait(48h)
    withdraw_as(ann, id, asia)
    tab = ann.open_tab("/")
    expect tab.texts(css(".bar span")) == ["Everyone in Europe"] and daily_marks(tab) == ""
    tab.type("Region", "Americas")
    expect bars(tab).is_empty() and first_week(tab, 1) == ". . . . . . ."
    tab.type("Region", "Asia")
    expect bars(tab) == ["Sale 1-31"] and first_week(tab, 1) == "30 30 . . . . ."
    tab.click("Next month")
    expect tab.is_visible("April 2027") and bars(tab).is_empty()
  })
}

test "a bar's marks don't count a withdrawn region as missed, or forget that it ran there" {
  play(() => {
    (ann, bo) = open_office()
    for day in [2, 4] { _ = book(bo, "Flash", march(day, day, 100, [europe])) }
    id = book_around(ann, "Sale", march(1, 5, 40, [europe, asia]))
    wait(48h)
    withdraw_as(ann, id, asia)
    expect daily_marks(ann.open_tab("/")) == "everyone part everyone nobody everyone"
  })
}

test "a retired region stays on the calendar only while a campaign reaches it" {
  play(() => {
    (ann, _) = open_office()
    _ = book(ann, "Sale", march(1, 9, 30, [asia]))
    for id in [asia, americas] {
      signed_in("editor").send(Server.regions.set_retired(id, true))
    }

    expect ann.open_tab("/").texts(css(".regions .label")) == ["Europe", "Asia"]
  })
}

test "the Calendar link leads back to the calendar" {
  play(() => {
    tab = open_office().0.open_tab("/campaigns")
    tab.click("Calendar")
    expect tab.address() == "/" and tab.is_visible("March 2027")
  })
}

test "a new calendar sends the editor to the regions, and shows a stranger nothing" {
  play(() => {
    tab = signed_in("editor").open_tab("/")
    tab.click("List the regions")
    expect tab.address() == "/regions"
    expect anonymous().send(Server.calendar.month(none, none, none, none)) fails e
      and e.kind is :signed_out
  })
}

test "on a phone, a campaign whose bar is out of sight shows its share and dates" {
  play(() => {
    (ann, _) = open_office()
    _ = book(ann, "Sale", march(20, 26, 40, [europe]))
    tab = ann.open_tab("/")
    tab.resize(390, 800)
    terms = tab.bounding_box(css(".terms", text: "40% · Mar 20 – Mar 26, 2027"))
    expect terms.width > 0.0 and terms.x + terms.width < 390.0 < tab.bounding_box(css(".bar")).x
  })
}

test "on a phone, each of a campaign's dates stays on one line, inside its label" {
  play(() => {
    (ann, _) = open_office()
    next_year = time.Date { year: 2028, month: 2, day: 28 }
    _ = book(ann, "Spring", spring())
    _ = book(ann, "Year", Request { ..march(20, 20, 100, [europe]), last: next_year })
    tab = ann.open_tab("/")
    tab.resize(390, 800)
    label = tab.bounding_box(css("thead .label"))
    line = tab.bounding_box(css(".campaigns .label a", text: "Year")).height
    for text in ["Mar 10", "Mar 16, 2027", "Mar 20, 2027", "Feb 28, 2028"] {
      date = tab.bounding_box(css(".terms .date", text: text))
      expect 0.0 < date.height < 1.5 * line and date.x + date.width <= label.x + label.width
    }
  })
}

test "a one-day bar's share keeps clear of its edges" {
  play(() => {
    (ann, _) = open_office()
    _ = book(ann, "Flash", march(2, 2, 100, [europe]))
    tab = ann.open_tab("/")
    for width in [390, 800, 1280] {
      tab.resize(width, 800)
      (bar, share) = (tab.bounding_box(css(".bar")), tab.bounding_box(css(".bar b")))
      expect bar.width - share.width >= 4.0 and bar.height - share.height >= 4.0
      expect not tab.overflows_horizontally(css(".bar b"))
    }
  })
}

test "a longer bar's share stays on one line, however long its audience's name is" {
  play(() => {
    (ann, _) = open_office()
    _ = book(ann, "App", march(2, 5, 100, [europe, asia], [:phone], [:returning]))
    expect ann.open_tab("/").bounding_box(css(".bar")).height < 32.0
  })
}
