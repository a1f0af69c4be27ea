import test_tabs { BrowserTab, css }
import server/scenarios { anonymous, wait }
import ../share/audience { Device }
import ./helpers {
  americas, asia, book, book_around, cancel_as, details_of, europe, flash, found_by, free_kinds,
  invited, march, open_office, reword_as, signed_in, spring, withdraw_as,
}
import ./main { play }
import ./people
import ./regions

with scenarios

test "its owner or an editor can cancel a campaign, which frees its share" {
  play(() => {
    (ann, bo) = open_office()
    id = book(ann, "Sale", march(8, 14, 100, [europe]))
    user = signed_in(each("ann", "editor"))
    expect user.send(Server.campaigns.details(id)).may_change
    cancel_as(user, id)
    expect free_kinds(bo, march(8, 14, 100, [europe])) == 6
    expect cancel_as(user, id) fails e and e.message == "That campaign has already been canceled."
  })
}

test "nobody but its owner or an editor can cancel or reword a campaign" {
  play(() => {
    (ann, bo) = open_office()
    id = book(ann, "Sale", march(8, 14, 100, [europe]))
    shown = copy ann.send(Server.campaigns.details(id)).summary.banner
    refusal = "Only its owner or an editor can change or cancel a campaign."
    for other in [copy bo, invited("vi").0] {
      expect not other.send(Server.campaigns.details(id)).may_change
      expect cancel_as(other, id) fails e and e.message == refusal
      expect reword_as(other, id, shown) fails e and e.message == refusal
    }

    expect anonymous().send(Server.campaigns.cancel(id, Seen.of(shown), "")) fails e
      and e.kind is :signed_out
    expect free_kinds(bo, march(8, 14, 1, [europe])) == 0
  })
}

test "an owner who has been made a viewer can still cancel" {
  play(() => {
    (_, (cy, cy_id)) = (open_office(), invited("cy", :marketer))
    id = book(cy, "Sale", march(8, 14, 100, [europe]))
    signed_in("editor").send(Server.people.set_role(cy_id, :viewer))
    cancel_as(cy, id)
    expect cy.send(Server.campaigns.details(id)).summary.status is :canceled
  })
}

test "a campaign runs from its first day through its last, and then can't be canceled" {
  play(() => {
    (ann, _) = open_office()
    id = book(ann, "Sale", march(2, 3, 100, [europe]))
    for status in [Status.upcoming, Status.running, Status.running] {
      expect ann.send(Server.campaigns.details(id)).summary.status == status
      wait(24h)
    }

    expect cancel_as(ann, id) fails e and e.message == "That campaign has already ended."
  })
}

test "a campaign isn't canceled or reworded from a screen that shows its old wording" {
  play(() => {
    ((ann, _), editor) = (open_office(), signed_in("editor"))
    id = book(ann, "Sale", march(8, 14, 100, [europe]))
    shown = copy editor.send(Server.campaigns.details(id)).summary.banner
    reword_as(ann, id, shown)
    expect editor.send(Server.campaigns.cancel(id, Seen.of(shown), "")) fails e
      and e.code == "changed_elsewhere"
    expect reword_as(editor, id, shown) fails e and e.code == "changed_elsewhere"
  })
}

// ## Through the page

test "the table has each campaign, with the running ones first" with test_tabs {
  play(() => {
    (ann, bo) = open_office()
    tab = invited("vi").0.open_tab("/campaigns")
    expect tab.is_visible("Nobody has booked the banner yet.")
    cancel_as(ann, book(ann, "Dropped", march(1, 1, 5, [asia])))
    _ = book(ann, "Sale", march(8, 14, 60, [europe, asia], customers: [:new]))
    _ = book(bo, "App", march(1, 9, 50, [europe], [:phone]))
    wait(5s)
    expect tab.texts(css("tbody td")) == [
      "App",
      "Running",
      "Mar 1 – Mar 9, 2027",
      "50%",
      "Returning customers on phone in Europe",
      "bo",
      "Sale",
      "Upcoming",
      "Mar 8 – Mar 14, 2027",
      "60%",
      "New customers in Europe and Asia",
      "ann",
      "Dropped",
      "Canceled",
      "Mar 1, 2027",
      "5%",
      "Everyone in Asia",
      "ann",
    ]
  })
}

test "a campaign's screen shows its terms, who it reaches and who was refused" with test_tabs {
  play(() => {
    (ann, bo) = open_office()
    _ = book(bo, "App", march(1, 9, 50, [asia], [:phone]))
    id = book(ann, "Sale", march(8, 14, 60, [asia], customers: [:new]))
    tab = bo.open_tab("/campaigns/{id}")
    expect tab.texts(css(".stats dd")) == ["60%", "Mar 8, 2027", "Mar 14, 2027", "7 days"]
    expect tab.texts(css(".offered li")) == ["New customers on desktop or tablet in Asia"]
    expect tab.texts(css(".gaps li > *"))
      == ["New customers on phone in Asia", "Mar 8 – Mar 14, 2027"]
    expect tab.texts(css(".square")) == ["60%", "·", "60%", "·", "✕", "·"]
    expect not tab.is_visible("Cancel campaign") and not tab.is_visible("Edit wording")
  })
}

test "a campaign's screen lists its gaps, and the table says that some miss days" with test_tabs {
  play(() => {
    (ann, bo) = open_office()
    _ = book(bo, "Flash", flash())
    _ = book_around(bo, "App", march(1, 31, 70, [europe], [:phone]))
    id = book_around(ann, "Spring", spring())
    reword_as(ann, id, ann.send(Server.campaigns.details(id)).summary.banner)
    tab = bo.open_tab("/campaigns/{id}")
    expect tab.texts(css(".stats dd")) == ["40%", "Mar 10, 2027", "Mar 16, 2027", "7 days"]
    expect tab.texts(css(".offered li"))
      == ["Everyone on desktop or tablet in Europe", "Everyone in Asia"]
    expect tab.texts(css(".gaps li > *")) == [
      "Everyone on desktop or tablet in Europe",
      "Mar 12, 2027",
      "Everyone on phone in Europe",
      "Mar 10 – Mar 16, 2027",
    ]
    expect tab.texts(css(".square")).chunks(6).map(row => row.join(" "))
      == ["40%* 40%* 40%* 40%* ✕ ✕", "40% 40% 40% 40% 40% 40%"]

    tab.click("Campaigns")
    expect tab.texts(css("tbody td:nth-child(5)")) == [
      "Everyone on phone in Europe. Some of them miss days",
      "Everyone on desktop or tablet in Europe; Everyone in Asia. Some of them miss days",
      "Everyone in Europe",
    ]
  })
}

test "a campaign has its request's dates, though it reaches nobody on the first or last" {
  play(() => {
    (ann, bo) = open_office()
    for day in [1, 3] { _ = book(bo, "Flash", march(day, day, 100, [europe])) }
    id = book_around(ann, "Sale", march(1, 3, 40, [europe]))
    for status in [Status.running, Status.running, Status.running, Status.ended] {
      summary = copy ann.send(Server.campaigns.details(id)).summary
      expect (summary.first.day, summary.last.day, summary.status) == (1, 3, status)
      wait(24h)
    }
  })
}

test "retiring a region that a campaign was refused doesn't put it in its audience" with test_tabs {
  play(() => {
    (ann, bo) = open_office()
    _ = book(bo, "Takeover", march(8, 14, 100, [asia]))
    id = book(ann, "Sale", march(8, 14, 50, [europe, asia, americas]))
    signed_in("editor").send(Server.regions.set_retired(asia, true))
    tab = ann.open_tab("/campaigns/{id}")
    expect tab.texts(css(".gaps li > *")) == ["Everyone in Asia", "Mar 8 – Mar 14, 2027"]
    expect tab.texts(css(".offered li")) == ["Everyone in Europe and Americas"]
  })
}

test "an owner rewords a campaign, and then sees why the editor canceled it" with test_tabs {
  play(() => {
    (ann, _) = open_office()
    address = "/campaigns/{book(ann, "Sale", march(8, 14, 60, [asia]))}"
    tab = ann.open_tab(address)
    tab.click("Edit wording")
    tab.type("Headline", "Everything is free")
    tab.click("Save")
    expect tab.texts(css(".banner-art")) == ["Everything is free"]

    office = signed_in("editor").open_tab(address)
    office.click("Cancel campaign")
    office.type("Reason (optional)", "It isn't.")
    office.click("Yes, cancel it")
    wait(5s)
    expect tab.is_visible("Editor canceled this on Mar 1, 2027. “It isn't.”")
    expect not tab.is_visible("Cancel campaign")
  })
}

test "an owner who has been made a viewer rewords a campaign, even for the days that it ran"
    with test_tabs {
  play(() => {
    (_, (cy, cy_id)) = (open_office(), invited("cy", :marketer))
    id = book(cy, "Spring", spring())
    signed_in("editor").send(Server.people.set_role(cy_id, :viewer))
    wait(24h * 11)
    tab = signed_in("cy").open_tab("/campaigns/{id}")
    tab.click("Edit wording")
    tab.type("Headline", "New words")
    tab.click("Save")
    expect details_of(signed_in("bo"), id).summary.banner.headline == "New words"
    tab.visit("/preview?day=2027-03-10&region={europe}")
    expect tab.texts(css(".homepage .banner-art")) == ["New words"]
  })
}

// ## Searching the table

test "a region's name finds the campaigns whose audience includes it" with test_tabs {
  play(() => {
    ((ann, _), editor) = (open_office(), signed_in("editor"))
    for name in ["Africa", "Oceania"] { editor.send(Server.regions.add(name)) }
    world = book(ann, "World", march(10, 16, 10, [1, 2, 3, 4, 5]))
    _ = book(ann, "Most", march(10, 16, 10, [1, 3, 4, 5]))
    _ = book(ann, "Local", march(10, 16, 10, [asia]))
    _ = book(ann, "Home", march(10, 16, 10, [europe]))
    tab = ann.open_tab("/campaigns")
    for is_retired in [false, true] {
      editor.send(Server.regions.set_retired(asia, is_retired))
      expect found_by(tab, "Asia") == ["Local", "World"]
      expect found_by(tab, "Europe") == ["Home", "Most", "World"]
    }

    expect tab.texts(css("tbody td:nth-child(5)"))
      == ["Everyone in all regions", "Everyone in all regions except Asia", "Everyone in Europe"]
    withdraw_as(ann, world, asia)
    expect found_by(tab, "Asia") == ["Local"]
    expect found_by(tab, "Oceania Asia").is_empty() and not tab.screen().contains("Nobody has")
    tab.click("Reset")
    expect tab.count(css("tbody .row-link")) == 4
  })
}

test "searches by name, owner, share, device and customer find just those" with test_tabs {
  play(() => {
    ((ann, _), editor) = (open_office(), signed_in("editor"))
    for name in ["New Zealand", "Phone Islands", "Zone 15"] {
      editor.send(Server.regions.add(name))
    }

    _ = book(ann, "World", march(10, 16, 20, [1, 2, 3, 4, 5, 6], [:tablet], [:returning]))
    _ = book(invited("eric", :marketer).0, "Zeal", march(10, 16, 15, [europe], [:phone], [:new]))
    tab = ann.open_tab("/campaigns")
    for search in ["zeal", "eric", "15", "phone", "new", "new phone Europe"] {
      expect found_by(tab, search) == ["Zeal"]
    }

    for search in ["world", "ann", "tablet", "returning", "all regions"] {
      expect found_by(tab, search) == ["World"]
    }

    expect found_by(tab, "upcoming") == ["World", "Zeal"] and found_by(tab, "desktop").is_empty()
  })
}

test "the start of a region's name is an ordinary search if any column has it too" with test_tabs {
  play(() => {
    ((ann, _), editor) = (open_office(), signed_in("editor"))
    for name in ["Springfield", "Upcountry", "Marshall Islands", "Zone 400", "Annam", "Oceania"] {
      editor.send(Server.regions.add(name))
    }

    _ = book(ann, "Spring", spring())
    tab = ann.open_tab("/campaigns")
    for search in ["spring", "upco", "mar", "40", "ann"] {
      expect found_by(tab, search) == ["Spring"]
    }

    expect found_by(tab, "ocean").is_empty()
  })
}

// These names are inside one another, or inside other words of the table, or differ only by an
// accent. They're listed in this order.
table Place      | label: Str {
  europe         | "Europe"
  western_europe | "Western Europe"
  western_asia   | "Western\u{a0}Asia"
  asia           | "Asia"
  us             | "US"
  canada         | "CA"
  reunion        | "Reunion"
  accented       | "Réunion"
}

fn Place.id(self) -> Int { Int(self) + 1 }

// A campaign in two places or in all the others, which may then be withdrawn from one.
data Plan { places: (Place, Place), is_all_but: Bool, leaves: Place, is_on_phone: Bool }

type Plans = List<Plan> where it.size <= 4

test "every region finds exactly the campaigns that include it, or whose name or owner has it" (
  plans: Plans,
  retired: Place,
  sought: (Place, Place),
) with test_tabs {
  set_time_limit(5m)
  play(() => {
    (editor, (gus, _)) = (signed_in("editor"), invited("gus", :marketer))
    for place in Place.all { editor.send(Server.regions.add(place.label)) }
    _ = book(gus, "Asia week", march(10, 16, 10, [Place.europe.id()], [:tablet]))
    var booked: List<(Text, List<Place>, Bool)> = [("Asia week", [:europe], false)]
    for i, plan in plans {
      var audience =
        Place.all.filter(it => (it == plan.places.0 or it == plan.places.1) != plan.is_all_but)
      device: Device = if plan.is_on_phone { :phone } else { :tablet }
      id = book(
        editor,
        "Sale {i}",
        march(10, 16, 10, audience.map(it => it.id()), [device], [:new]),
      )
      if audience.size > 1 and audience.has(plan.leaves) {
        withdraw_as(editor, id, plan.leaves.id())
        audience.retain(it => it != plan.leaves)
      }

      booked.push((Text("Sale {i}"), audience, plan.is_on_phone))
    }

    editor.send(Server.regions.set_retired(retired.id(), true))
    tab = gus.open_tab("/campaigns")
    for place in [sought.0, sought.1] {
      typed = place.label.replace("\u{a0}", " ").lower_ascii()
      including =
        booked.filter(it => it.1.has(place) or (it.0 == "Asia week" and place is :asia | :us))
      expect found_by(tab, typed) == including.map(it => it.0)
      expect found_by(tab, "phone {place.label}") == including.filter(it => it.2).map(it => it.0)
    }

    // The start of a word finds each region that has it.
    expect found_by(tab, "West")
      == booked.filter(it => it.1.has(:western_europe) or it.1.has(:western_asia)).map(it => it.0)
  })
}
