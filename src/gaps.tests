import test_tabs { css }
import server/scenarios { TestClient, anonymous, kill, start, wait }
import ./helpers {
  accepting, asia, book, book_around, cancel_as, details_of, europe, figures, fill_as, flash,
  free_gaps, invited, march, offer_for, only_winner, open_office, race, signed_in, spring,
  spring_with_free_gaps,
}
import ./main { play }
import ./people
import ./regions

with scenarios

test "only its owner fills a campaign's gaps, and only while a marketer or an editor" {
  play(() => {
    ((_, bo), (cy, cy_id), editor) = (open_office(), invited("cy", :marketer), signed_in("editor"))
    id = spring_with_free_gaps(cy, bo, [europe])
    shown = free_gaps(cy, id)
    editor.send(Server.people.set_role(cy_id, :viewer))
    for user in [copy bo, copy editor, copy cy] {
      expect free_gaps(user, id).count() == 6 and not details_of(user, id).may_fill
      expect fill_as(user, id, shown) fails e and e.kind is :forbidden
    }

    expect fill_as(anonymous(), id, shown) fails e and e.kind is :signed_out
    expect figures(cy, europe) == [40, 40, 0, 40, 40, 40, 40]
    editor.send(Server.people.set_role(cy_id, each(:marketer, :editor)))
    fill_as(cy, id, shown)
    expect figures(cy, europe) == [40, 40, 40, 40, 40, 40, 40]
    expect details_of(cy, id).summary.reaches == "Everyone in Europe and Asia"
    expect fill_as(cy, id, free_gaps(cy, id)) fails e and e.message.starts_with("None of its gaps")
  })
}

test "a first offer's gaps are filled from today on, and not in a retired region" with test_tabs {
  play(() => {
    in_the_way = book(open_office().1, "Flash", flash())
    id = book(signed_in("ann"), "Spring", spring())
    cancel_as(signed_in("bo"), in_the_way)
    wait(24h * 12)
    (ann, editor) = (signed_in("ann"), signed_in("editor"))
    (shown, tab) = (free_gaps(ann, id), ann.open_tab("/campaigns/{id}"))
    expect tab.is_visible("24 visitor-days to fill")
    expect tab.texts(css(".free li > *")) == ["Everyone in Europe", "Mar 13 – Mar 16, 2027"]
    editor.send(Server.regions.set_retired(europe, true))
    tab.reload()
    expect tab.is_visible("No gaps can be filled now") and not tab.is_visible("Fill these gaps")
    expect fill_as(ann, id, shown) fails e and e.message == gaps_changed

    editor.send(Server.regions.set_retired(europe, false))
    tab.reload()
    tab.click("Fill these gaps")
    expect tab.texts(css(".gaps li > *")) == ["Everyone in Europe", "Mar 10 – Mar 12, 2027"]
    expect figures(ann, europe) == [0, 0, 0, 40, 40, 40, 40]
    after = details_of(ann, id)
    expect after.gaps.count() == 18 and after.free_gaps.is_empty() and after.refused.is_empty()
    expect after.summary.reaches == "Everyone in Europe and Asia. Some of them miss days"
  })
}

test "nothing is filled if more has come free, or if a day that was shown has passed" {
  play(() => {
    (ann, bo) = open_office()
    in_the_way = book(bo, "Flash", march(3, 3, 100, [europe]))
    id = book(ann, "Sale", march(1, 3, 40, [europe, asia]))
    shown = free_gaps(ann, id)
    expect shown.count() == 12
    if each(true, false) { cancel_as(bo, in_the_way) } else { wait(15h) }
    expect fill_as(ann, id, shown) fails e and e.message == gaps_changed
    expect details_of(ann, id).gaps.count() == 18
  })
}

test "a campaign that's canceled or has ended has nothing to fill" with test_tabs {
  play(() => {
    (ann, bo) = open_office()
    id = spring_with_free_gaps(ann, bo, [europe])
    shown = free_gaps(ann, id)
    if each(true, false) { cancel_as(ann, id) } else { wait(24h * 16) }
    owner = signed_in("ann")
    after = details_of(owner, id)
    expect after.gaps.count() == 6 and after.free_gaps.is_empty() and not after.may_fill
    expect fill_as(owner, id, shown) fails e and e.message.starts_with("That campaign has already")
    expect owner.open_tab("/campaigns/{id}").texts(css("h2")) == ["Audience"]
  })
}

test "of two marketers who fill the same gap together, exactly one succeeds" {
  play(() => {
    (ann, bo) = open_office()
    in_the_way = book(bo, "Flash", flash())
    ids = [
      book_around(ann, "Early", march(11, 12, 60, [europe])),
      book_around(bo, "Late", march(12, 13, 60, [europe])),
    ]
    cancel_as(bo, in_the_way)
    fills = ids.map(id => Server.gaps.fill(id, Seen.of(free_gaps(ann, id))))
    _ = only_winner(race([ann.new_call(fills[0]), bo.new_call(fills[1])]), "Nothing was filled")
    expect figures(ann, europe) == [0, 60, 60, 60, 0, 0, 0]
    kill()
    start([])
    expect figures(ann, europe) == [0, 60, 60, 60, 0, 0, 0]
  })
}

test "of a fill and a booking that race for a gap, exactly one succeeds" {
  play(() => {
    (ann, bo) = open_office()
    id = spring_with_free_gaps(ann, bo, [europe])
    replies = race([
      ann.new_call(Server.gaps.fill(id, Seen.of(free_gaps(ann, id)))),
      bo.new_call(accepting(offer_for(bo, march(12, 12, 70, [europe])))),
    ])
    winner = only_winner(replies, "what's free has just changed")
    expect figures(ann, europe)[2] == if winner == 0 { 40 } else { 70 }
  })
}

test "an owner whose free gaps shrink fills nothing, and then fills the rest" with test_tabs {
  play(() => {
    (ann, bo) = open_office()
    address = "/campaigns/{spring_with_free_gaps(ann, bo, [europe])}"
    (tab, onlooker) = (ann.open_tab(address), bo.open_tab(address))
    expect tab.is_visible("6 visitor-days to fill")
    expect onlooker.is_visible("6 visitor-days to fill")
      and not onlooker.is_visible("Fill these gaps")

    // She presses either before her page hears of the other booking, or just after.
    is_pressed_first = each(true, false)
    if is_pressed_first {
      tab.set_network(:late_request(2s))
      tab.click("Fill these gaps")
    }

    _ = book(bo, "App", march(12, 12, 70, [europe], [:phone]))
    wait(5s)
    tab.set_network(:ok)
    if not is_pressed_first { tab.click("Fill these gaps") }
    expect tab.screen()
      .contains(if is_pressed_first { "Nothing was filled" } else { "wasn't saved" })
    expect tab.is_visible("4 visitor-days to fill")
    expect tab.texts(css(".free li > *"))
      == ["Everyone on desktop or tablet in Europe", "Mar 12, 2027"]
    expect tab.texts(css(".gaps li > *")) == ["Everyone in Europe", "Mar 12, 2027"]

    wait(5s)
    tab.click("Fill these gaps")
    expect tab.is_visible("Those gaps are filled.") and tab.is_visible("No gaps can be filled now")
    expect tab.texts(css(".gaps li > *")) == ["Everyone on phone in Europe", "Mar 12, 2027"]
  })
}

test "an owner is told that their gaps are filled, whatever the network does" with test_tabs {
  play(() => {
    (ann, bo) = open_office()
    tab = ann.open_tab("/campaigns/{spring_with_free_gaps(ann, bo, [europe])}")
    tab.set_network(each(:lost_request(1), :lost_reply(1), :repeat(5s)))
    tab.click("Fill these gaps")
    expect scenarios.becomes_true(45s, () => tab.is_visible("Those gaps are filled."))
    wait(10s)
    expect tab.texts(css("h2, h3")) == ["Audience"] and figures(ann, europe)[2] == 40
  })
}
