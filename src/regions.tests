import test_tabs { BrowserTab, css }
import server/scenarios { anonymous, checkpoint, wait }
import ./helpers {
  americas, asia, book, book_around, booking_notes, cancel_as, europe, figures, found_by,
  free_kinds, invited, march, note_until, only_mail_to, open_office, signed_in, spring, withdraw_as,
}
import ./main { play }

with scenarios

test "the editor lists, renames, retires and restores regions" with test_tabs {
  play(() => {
    tab = signed_in("editor").open_tab("/regions")
    expect tab.has_text(css("main"), "No regions yet")
    for name in ["Europe", " Aisa "] {
      tab.type("New region", name)
      tab.click("Add region")
    }

    tab.click("Rename Aisa")
    tab.type("Name", "Asia")
    tab.click("Save")
    tab.click("Retire Europe")
    expect tab.texts(css(".list strong")) == ["Europe", "Asia"] and tab.is_visible("Retired")
    tab.click("Restore Europe")
    expect not tab.is_visible("Retired")
  })
}

test "a name that differs from another only in its capitals or extra spaces is refused" {
  play(() => {
    editor = signed_in("editor")
    for name in ["North America", "Asia"] { editor.send(Server.regions.add(name)) }
    taken = "There's already a region called North America."
    expect editor.send(Server.regions.add(" north  AMERICA")) fails e and e.message == taken
    expect editor.send(Server.regions.rename(2, Edit.of("Asia", "North America"))) fails e
      and e.message == taken
    expect editor.send(Server.regions.rename(2, Edit.of("Asia", "ASIA"))) == "ASIA"
  })
}

test "a name that's pasted with a no-break space doesn't list its region again" {
  play(() => {
    editor = signed_in("editor")
    editor.send(Server.regions.add("North America"))
    expect editor.send(Server.regions.add("North\u{a0}America")) fails e
      and e.message == "There's already a region called North America."
  })
}

// What pasted text can bring that a screen doesn't show.
table Unseen          | text: Str {
  nothing             | ""
  zero_width_space    | "\u{200b}"
  joiner              | "\u{200d}"
  word_joiner         | "\u{2060}"
  byte_order_mark     | "\u{feff}"
  direction_mark      | "\u{200e}"
  direction_embedding | "\u{202a}"
  soft_hyphen         | "\u{ad}"
  variation_selector  | "\u{fe0f}"
  control             | "\u{0}"
}

table Gap         | text: Str {
  space           | " "
  tab             | "\t"
  no_break        | "\u{a0}"
  narrow_no_break | "\u{202f}"
  thin            | "\u{2009}"
  wide            | "\u{3000}"
  line_separator  | "\u{2028}"
}

test "no name that reads the same as a region's is accepted, nor one that reads as nothing" (
  gaps: (Gap, Gap),
  unseen: (Unseen, Unseen, Unseen),
) {
  set_time_limit(2m)
  (a, b, c) = (unseen.0.text, unseen.1.text, unseen.2.text)
  blank: Text = "{a}{gaps.0.text}{b}{gaps.1.text}{c}"
  twins: List<Text> = ["La{blank}Réunion", "{blank}La Réunion{blank}", "L{a}a Re{b}\u{301}uni{c}on"]
  play(() => {
    editor = signed_in("editor")
    for name in ["La Réunion", "Asia"] { editor.send(Server.regions.add(name)) }
    for twin in twins {
      taken = "There's already a region called La Réunion."
      expect editor.send(Server.regions.add(twin)) fails e and e.message == taken
      expect editor.send(Server.regions.rename(2, Edit.of("Asia", twin))) fails e
        and e.message == taken
    }

    // The type refuses some of these by itself.
    if RegionName.of(blank) is some(name) {
      expect editor.send(Server.regions.add(name)) fails e and e.message == "Enter a name."
    }
  })
}

test "a name with other words is accepted, but a retired region's is still taken" {
  play(() => {
    editor = signed_in("editor")
    for name in [" North  America", "NorthAmerica", "Réunion", "Reunion"] {
      editor.send(Server.regions.add(name))
    }

    editor.send(Server.regions.set_retired(3, true))
    expect editor.send(Server.regions.add("RÉUNION")) fails e
      and e.message == "There's already a region called Réunion."
    expect editor.send(Server.regions.list()).map(it => Text(it.name))
      == ["North America", "NorthAmerica", "Réunion", "Reunion"]
  })
}

test "the fifty-first region is refused" {
  play(() => {
    editor = signed_in("editor")
    for number in 1..=50 { editor.send(Server.regions.add("Region {number}")) }
    expect editor.send(Server.regions.add("One more")) fails e and e.message.contains("at most 50")
  })
}

test "a marketer can only read the regions, and a stranger can't do that" {
  play(() => {
    signed_in("editor").send(Server.regions.add("Europe"))
    (ann, _) = invited("ann", :marketer)
    expect ann.send(Server.regions.list()) == [Region { id: 1, name: "Europe" }]
    expect ann.send(Server.regions.add("Asia")) fails e and e.kind is :forbidden
    expect ann.send(Server.regions.set_retired(1, true)) fails e and e.kind is :forbidden
    expect ann.send(Server.regions.rename(1, Edit.of("Europe", "EU"))) fails e
      and e.kind is :forbidden
    expect anonymous().send(Server.regions.list()) fails e and e.kind is :signed_out
  })
}

// ## Campaigns that are booked before the list changes

test "a campaign in all regions doesn't reach one that's listed later" with test_tabs {
  play(() => {
    ((ann, bo), editor) = (open_office(), signed_in("editor"))
    (africa, oceania) = (4, 5)
    editor.send(Server.regions.add("Africa"))
    id = book(ann, "World", march(10, 16, 10, [europe, asia, americas, africa]))
    editor.send(Server.regions.add("Oceania"))
    tab = ann.open_tab("/campaigns")
    expect tab.is_visible("Everyone in all regions except Oceania")
    expect found_by(tab, "Oceania").is_empty()
    expect free_kinds(bo, march(10, 16, 100, [oceania])) == 6
    expect withdraw_as(ann, id, oceania) fails e
      and e.message == "This campaign didn't ask for Oceania."
  })
}

test "a renamed region keeps its campaigns, which go by its new name" with test_tabs {
  play(() => {
    (ann, _) = open_office()
    _ = book(ann, "Spring", spring())
    _ = signed_in("editor").send(Server.regions.rename(asia, Edit.of("Asia", "Japan")))
    expect figures(ann, asia) == [40, 40, 40, 40, 40, 40, 40]
    tab = ann.open_tab("/campaigns")
    expect tab.is_visible("Everyone in Europe and Japan")
    expect found_by(tab, "Japan") == ["Spring"] and found_by(tab, "Asia").is_empty()
  })
}

// ## Retired regions that are still booked

test "a retired region says until when it's still booked, and warns of overselling" with test_tabs {
  play(() => {
    (ann, bo) = open_office()
    (id, late) = (book(ann, "Spring", spring()), book(bo, "Late", march(18, 20, 10, [europe])))
    var tab = signed_in("editor").open_tab("/regions")
    expect booking_notes(tab).is_empty()
    for name in ["Europe", "Americas"] { tab.click("Retire {name}") }
    expect booking_notes(tab) == note_until("Europe", 20)
    cancel_as(bo, late)
    wait(5s)
    expect booking_notes(tab) == note_until("Europe", 16)

    match each("withdraw", "restore", "wait") {
      "withdraw" => withdraw_as(ann, id, europe)
      "restore" => tab.click("Restore Europe")
      else => {
        tab.close()
        wait(24h * 15 + 14h + 59m)  // It's a minute to midnight on March 16.
        tab = signed_in("editor").open_tab("/regions")
        expect booking_notes(tab) == note_until("Europe", 16)
        wait(1m)
      }
    }

    wait(5s)
    expect booking_notes(tab).is_empty() and tab.is_visible("Retired")
  })
}

test "a gap doesn't keep a retired region booked, even if it's free" with test_tabs {
  play(() => {
    ((ann, bo), editor) = (open_office(), signed_in("editor"))
    in_the_way = book(bo, "Flash", march(16, 16, 100, [europe]))
    _ = book_around(ann, "Spring", spring())
    cancel_as(bo, in_the_way)
    for id in [europe, asia] { editor.send(Server.regions.set_retired(id, true)) }
    expect booking_notes(editor.open_tab("/regions"))
      == note_until("Europe", 15) + note_until("Asia", 16)
  })
}

test "canceling a running campaign frees its retired region, and keeps the days that it ran"
    with test_tabs {
  play(() => {
    id = book(open_office().0, "Spring", spring())
    signed_in("editor").send(Server.regions.set_retired(asia, true))
    wait(24h * 11)
    editor = signed_in("editor")
    (tab, since) = (editor.open_tab("/regions"), checkpoint())
    expect booking_notes(tab) == note_until("Asia", 16)

    cancel_as(editor, id)
    wait(1m)
    expect booking_notes(tab).is_empty() and figures(editor, asia) == [40, 40, 0, 0, 0, 0, 0]
    expect found_by(editor.open_tab("/campaigns"), "Asia") == ["Spring"]
    expect only_mail_to("ann", since)
      == ["Editor has canceled your campaign, Spring.", "https://app.example/campaigns/{id}"]
  })
}

test "a viewer sees that a retired region is still booked, and can change no region"
    with test_tabs {
  play(() => {
    _ = book(open_office().0, "Spring", spring())
    signed_in("editor").send(Server.regions.set_retired(asia, true))
    tab = invited("vi").0.open_tab("/regions")
    expect booking_notes(tab) == note_until("Asia", 16)
    expect tab.count(css("main :is(button, input)")) == 0
  })
}

test "a phone shows all of a retired region's note" with test_tabs {
  play(() => {
    _ = book(open_office().0, "Spring", spring())
    tab = signed_in("editor").open_tab("/regions")
    tab.click("Retire Europe")
    tab.resize(390, 800)
    expect tab.bounding_box(css(".still-booked")).width >= 300.0
  })
}
