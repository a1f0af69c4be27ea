import test_tabs { BrowserTab, css }
import server/scenarios { TestClient, anonymous, checkpoint, kill, start, wait }
import ./gaps
import ./helpers {
  americas, asia, book, book_around, cancel_as, details_of, europe, figures, fill_as, flash,
  free_gaps, free_kinds, in_march, invited, is_success, joined, march, only_winner, open_office,
  quoted, race, signed_in, spring, spring_with_free_gaps, withdraw_as,
}
import ./main { play }
import ./people
import ./preview
import ./regions
import ./campaigns

with scenarios

const booked_week: List<Int> = [40, 40, 40, 40, 40, 40, 40]
const free_week: List<Int> = [0, 0, 0, 0, 0, 0, 0]

// The campaigns that a new customer on a phone is shown on a day in March.
fn previewed(user: TestClient, region: RegionId, day: Int) -> List<Text> {
  mix = user.send(Server.preview.mix(in_march(day), region, :phone, :new)) else panic("it's listed")
  mix.campaigns.map(it => it.id)
}

fn check_spring_leaves_asia(ann: TestClient, bo: TestClient, id: Str, is_restarted: Bool) {
  (before, since) = (details_of(ann, id), checkpoint())
  withdraw_as(ann, id, asia)
  if is_restarted {
    kill()
    start([])
  }

  after = details_of(bo, id)
  expect after.summary
    == campaigns.Summary { ..before.summary, reaches: "Everyone in Europe", regions: [europe] }
  expect after.withdrawn == Set.of([asia]) and after.refused.is_empty()
  expect after.gaps.is_empty() and after.free_gaps.is_empty()
  expect figures(bo, europe) == booked_week and figures(bo, asia) == free_week
  expect previewed(bo, europe, 12) == [id] and previewed(bo, asia, 12).is_empty()
  expect free_kinds(bo, march(10, 16, 100, [asia])) == 6
  wait(1m)
  expect since.outgoing_calls("MAIL").is_empty()
}

test "a withdrawal frees one region and changes nothing else, even after a restart" {
  play(() => {
    (ann, bo) = open_office()
    check_spring_leaves_asia(
      ann,
      bo,
      book(ann, "Spring", spring()),
      is_restarted: each(false, true),
    )
  })
}

// The last build without withdrawals saved these, in a scene where Ann booked Spring.
const old_state_0: [u8] = embed "../test/before_withdrawals/state.0"
const old_state_1: [u8] = embed "../test/before_withdrawals/state.1"

test "a campaign that was saved before there were withdrawals can be withdrawn" {
  play(files: [("data/state.0", old_state_0), ("data/state.1", old_state_1)], () => {
    // Every scene gives its calls the same keys, so let the store forget that one's.
    wait(48h)
    ann = signed_in("ann")
    check_spring_leaves_asia(
      ann,
      signed_in("bo"),
      ann.send(Server.campaigns.list())[0].id,
      is_restarted: each(false, true),
    )
  })
}

test "someone else can fill their gaps with the room that was withdrawn" {
  play(() => {
    (ann, bo) = open_office()
    id = book(ann, "Spring", spring())
    his = book_around(bo, "App", march(15, 18, 70, [asia]))
    expect details_of(bo, his).gaps.count() == 12 and free_gaps(bo, his).is_empty()
    withdraw_as(ann, id, asia)
    expect figures(bo, asia, 15, 18) == [0, 0, 70, 70] and free_gaps(bo, his).count() == 12
    fill_as(bo, his, free_gaps(bo, his))
    expect figures(bo, asia, 15, 18) == [70, 70, 70, 70]
  })
}

test "a running campaign keeps the days that have passed, and a fill brings no others back" {
  play(() => {
    in_the_way = book(open_office().1, "Flash", march(15, 15, 100, [europe, asia]))
    id = book_around(signed_in("ann"), "Spring", spring())
    wait(24h * 11)
    (ann, bo) = (signed_in("ann"), signed_in("bo"))
    withdraw_as(ann, id, asia)
    quote = quoted(bo, march(12, 16, 100, [asia]))
    expect quote.rivals.map(it => it.id) == [in_the_way]

    cancel_as(bo, in_the_way)
    fill_as(ann, id, free_gaps(ann, id))
    expect figures(bo, europe) == booked_week and figures(bo, asia) == [40, 40, 0, 0, 0, 0, 0]
    expect previewed(bo, asia, 11) == [id] and previewed(bo, asia, 12).is_empty()
    after = details_of(ann, id)
    expect after.summary.reaches == "Everyone in Europe" and after.gaps.is_empty()
    expect withdraw_as(ann, id, europe) fails e and e.message.ends_with("Cancel it instead.")
  })
}

test "the last region that a campaign reaches can't be withdrawn, but one with only gaps can" {
  play(() => {
    (ann, bo) = open_office()
    _ = book(bo, "Flash", flash())
    id = book(ann, "Spring", spring())
    expect withdraw_as(ann, id, asia) fails e
      and e.message == "Asia is the last region that this campaign reaches. Cancel it instead."
    before = details_of(ann, id)
    expect before.gaps.count() == 42 and before.free_gaps.count() == 36

    withdraw_as(ann, id, europe)
    expect details_of(ann, id).gaps.is_empty() and free_gaps(ann, id).is_empty()
    expect fill_as(ann, id, before.free_gaps) fails e
      and e.message.starts_with("Nothing was filled")
    expect figures(ann, europe) == [0, 0, 100, 0, 0, 0, 0] and figures(ann, asia) == booked_week
  })
}

// Ann's Spring holds Asia on every day, and Europe only on the 10th. Returns its id, and that of
// Bo's campaign, which has the rest of Europe.
fn spring_mostly_in_asia(today: Int, regions: List<RegionId> = [europe, asia]) -> (Text, Text) {
  (ann, bo) = open_office()
  in_the_way = book(bo, "Takeover", march(11, 16, 100, [europe]))
  id = book_around(ann, "Spring", march(10, 16, 40, regions))
  expect details_of(ann, id).gaps.count() == 36
  wait(24h * (today - 1))
  (id, in_the_way)
}

const nothing_left =
  "Asia is the only region in which this campaign has days left to run. Cancel it instead."

test "a withdrawal that would leave nothing to run is refused, even if there are free gaps" {
  play(() => {
    (id, in_the_way) = spring_mostly_in_asia(today: each(12, 11, 16))
    ann = signed_in("ann")
    expect withdraw_as(ann, id, asia) fails e and e.message == nothing_left
    cancel_as(signed_in("bo"), in_the_way)
    expect withdraw_as(ann, id, asia) fails e and e.message == nothing_left
    withdraw_as(ann, id, europe)
    expect figures(ann, asia) == booked_week and figures(ann, europe, 10, 10) == [40]
  })
}

test "a withdrawal is allowed if another region has a filled gap, or just today, left to run" {
  play(() => {
    today = each(12, 10)
    (id, in_the_way) = spring_mostly_in_asia(today)
    ann = signed_in("ann")
    if today == 12 {
      cancel_as(signed_in("bo"), in_the_way)
      expect free_gaps(ann, id).count() == 30
      fill_as(ann, id, free_gaps(ann, id))
    }

    withdraw_as(ann, id, asia)
    expect figures(ann, asia, today, 16).all(it => it == 0)
  })
}

test "a withdrawal that frees nothing is allowed, even if the campaign has nothing left to run" {
  play(() => {
    (ann, bo) = open_office()
    _ = book(bo, "Takeover", march(11, 16, 100, [europe, asia]))
    id = book_around(ann, "Spring", spring())
    wait(24h * 11)
    withdraw_as(signed_in("ann"), id, asia)
    expect withdraw_as(signed_in("ann"), id, europe) fails e
      and e.message == "Europe is the last region that this campaign reaches. Cancel it instead."
  })
}

test "of two withdrawals that together would leave nothing to run, exactly one succeeds" {
  play(() => {
    (id, _) = spring_mostly_in_asia(today: 12, regions: [europe, asia, americas])
    ann = signed_in("ann")
    replies = race([asia, americas].map(it => ann.new_call(Server.withdrawals.withdraw(id, it))))
    _ = only_winner(replies, "days left to run. Cancel it instead.")
  })
}

test "only its owner withdraws a campaign, even once they're a viewer" {
  play(() => {
    ((_, bo), (cy, cy_id), editor) = (open_office(), invited("cy", :marketer), signed_in("editor"))
    id = book(cy, "Spring", spring())
    for user in [bo, joined("vi"), copy editor] {
      expect not details_of(user, id).may_withdraw
      expect withdraw_as(user, id, asia) fails e and e.kind is :forbidden
    }

    expect withdraw_as(anonymous(), id, asia) fails e and e.kind is :signed_out
    editor.send(Server.people.set_role(cy_id, :viewer))
    expect details_of(cy, id).may_withdraw and figures(cy, asia) == booked_week
    withdraw_as(cy, id, asia)
    expect figures(cy, asia) == free_week
  })
}

test "a campaign can be withdrawn on its last day, but not once it's canceled or has ended" {
  play(() => {
    id = book(open_office().0, "Spring", march(10, 16, 40, [europe, asia, americas]))
    wait(24h * 15)
    withdraw_as(signed_in("ann"), id, americas)
    if each(true, false) { cancel_as(signed_in("ann"), id) } else { wait(24h) }
    ann = signed_in("ann")
    expect not details_of(ann, id).may_withdraw
    expect withdraw_as(ann, id, asia) fails e and e.message.starts_with("That campaign has already")
    expect details_of(ann, id).withdrawn == Set.of([americas])
    expect figures(ann, americas) == [40, 40, 40, 40, 40, 40, 0]
  })
}

test "of two withdrawals that together would leave no region, exactly one succeeds" {
  play(() => {
    (ann, _) = open_office()
    id = book(ann, "Spring", spring())
    replies = race([europe, asia].map(it => ann.new_call(Server.withdrawals.withdraw(id, it))))
    winner = only_winner(replies, "Cancel it instead.")

    (left, kept) = if winner == 0 { (europe, asia) } else { (asia, europe) }
    expect withdraw_as(ann, id, left) fails e and e.message.contains("already been withdrawn")
    expect withdraw_as(ann, id, americas) fails e
      and e.message.ends_with("didn't ask for Americas.")
    expect withdraw_as(ann, id, 99) fails e and e.kind is :not_found
    expect details_of(ann, id).withdrawn == Set.of([left])
    expect figures(ann, left) == free_week and figures(ann, kept) == booked_week
  })
}

test "a fill that races a withdrawal leaves nothing in that region" {
  play(() => {
    (ann, bo) = open_office()
    id = spring_with_free_gaps(ann, bo, [europe, asia])
    replies = race([
      ann.new_call(Server.gaps.fill(id, calls.Seen.of(free_gaps(ann, id)))),
      ann.new_call(Server.withdrawals.withdraw(id, asia)),
    ])
    expect is_success(replies[1]) and figures(ann, asia) == free_week
    expect figures(ann, europe)[2] == if replies[0].contains("Nothing was filled") { 0 } else { 40 }
  })
}

test "a retired region can be withdrawn, and stays so when it's brought back" {
  play(() => {
    ((ann, _), editor) = (open_office(), signed_in("editor"))
    id = book(ann, "Spring", spring())
    editor.send(Server.regions.set_retired(asia, true))
    withdraw_as(ann, id, asia)
    editor.send(Server.regions.set_retired(asia, false))
    expect figures(ann, asia) == free_week and free_gaps(ann, id).is_empty()
  })
}

fn withdraw_in(tab: BrowserTab, region: Str) {
  tab.click("Withdraw from a region")
  tab.type("Region", region)
  tab.click("Yes, withdraw it")
}

test "an owner picks a region and confirms, and the page then says so to everyone" with test_tabs {
  play(() => {
    (ann, bo) = open_office()
    address = "/campaigns/{book(ann, "Spring", spring())}"
    signed_in("editor").send(Server.regions.set_retired(asia, each(false, true)))
    tab = ann.open_tab(address)
    tab.click("Withdraw from a region")
    expect tab.texts(css("option")) == ["Choose a region", "Europe", "Asia"]
    expect tab.screen().contains("this can't be undone")
    tab.click("Yes, withdraw it")
    expect not tab.screen().contains("Withdrawn from")

    tab.type("Region", "Asia")
    tab.click("Yes, withdraw it")
    expect tab.is_focused("Withdraw from a region")
    for reader in [tab, bo.open_tab(address)] {
      expect reader.is_visible("Withdrawn from Asia") and not reader.screen().contains("miss days")
      expect reader.texts(css(".phrases li")) == ["Everyone in Europe"]
      expect reader.texts(css("h2, h3")) == ["Audience"]
      expect reader.texts(css(".audience-grid tbody th")) == ["Europe"]
    }
  })
}

test "only its owner is offered a withdrawal, and only until it's canceled" with test_tabs {
  play(() => {
    ((_, bo), (cy, cy_id), editor) = (open_office(), invited("cy", :marketer), signed_in("editor"))
    id = book(cy, "Spring", march(10, 16, 40, [europe, asia, americas]))
    editor.send(Server.people.set_role(cy_id, :viewer))
    for user in [bo, joined("vi"), editor] {
      theirs = user.open_tab("/campaigns/{id}")
      expect theirs.is_visible("Spring") and not theirs.is_visible("Withdraw from a region")
    }

    tab = cy.open_tab("/campaigns/{id}")
    for region in ["Americas", "Asia"] { withdraw_in(tab, region) }
    cancel_as(cy, id)
    tab.reload()
    expect tab.is_visible("Withdrawn from Asia and Americas")
    expect not tab.is_visible("Withdraw from a region")
  })
}

test "an owner is told to cancel in place of leaving the last region" with test_tabs {
  play(() => {
    (ann, bo) = open_office()
    _ = book(bo, "Flash", flash())
    tab = ann.open_tab("/campaigns/{book(ann, "Spring", spring())}")
    withdraw_in(tab, "Asia")
    expect tab.has_text(css("dialog form"), "Cancel it instead.")
    tab.type("Region", "Europe")
    tab.click("Yes, withdraw it")
    expect tab.is_visible("Withdrawn from Europe") and tab.texts(css("h2, h3")) == ["Audience"]
  })
}

test "an owner is told to cancel in place of giving up the last days to run" with test_tabs {
  play(() => {
    (id, _) = spring_mostly_in_asia(today: 12)
    tab = signed_in("ann").open_tab("/campaigns/{id}")
    withdraw_in(tab, "Asia")
    expect tab.is_visible(nothing_left) and not tab.screen().contains("Withdrawn from")
  })
}

test "gaps that were shown before a withdrawal aren't filled, and the rest then are"
    with test_tabs {
  play(() => {
    (ann, bo) = open_office()
    address = "/campaigns/{spring_with_free_gaps(ann, bo, [europe, asia])}"
    tab = ann.open_tab(address)
    expect tab.is_visible("12 visitor-days to fill")
    withdraw_in(ann.open_tab(address), "Asia")
    tab.click("Fill these gaps")
    expect tab.is_visible("6 visitor-days to fill") and figures(ann, europe, 12, 12) == [0]

    wait(5s)
    tab.click("Fill these gaps")
    expect tab.texts(css("h2, h3")) == ["Audience"]
    expect figures(ann, europe) == booked_week and figures(ann, asia) == free_week
  })
}

test "if another tab withdraws the chosen region, no other is withdrawn in its place"
    with test_tabs {
  play(() => {
    (ann, _) = open_office()
    id = book(ann, "Spring", march(10, 16, 40, [europe, asia, americas]))
    tab = ann.open_tab("/campaigns/{id}")
    tab.click("Withdraw from a region")
    tab.type("Region", "Asia")
    withdraw_as(ann, id, asia)
    wait(5s)
    tab.click("Yes, withdraw it")
    expect details_of(ann, id).withdrawn == Set.of([asia])
  })
}

test "an owner is told of their withdrawal, whatever the network does" with test_tabs {
  play(() => {
    (ann, _) = open_office()
    tab = ann.open_tab("/campaigns/{book(ann, "Spring", spring())}")
    tab.set_network(each(:lost_request(1), :lost_reply(1), :repeat(5s)))
    withdraw_in(tab, "Asia")
    wait(45s)
    expect tab.is_visible("Withdrawn from Asia") and not tab.is_visible("Yes, withdraw it")
    expect not tab.screen().contains("already")
  })
}
