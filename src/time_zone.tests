import test_tabs { css }
import server/scenarios { TestClient, kill, move_clock, start, wait }
import ./account
import ./helpers {
  accepting, book, cancel_as, europe, in_march, march, offer_for, open_office, set_time_zone,
  signed_in,
}
import ./main { play }
import ./preview

with scenarios

test "today lasts until midnight in the time zone that the editor chose" with test_tabs {
  play(() => {
    ((ann, _), tab) = (open_office(), signed_in("editor").open_tab("/regions"))
    tab.type("Time zone", "los angeles")
    tab.click(css("[role=option]", text: "America/Los Angeles"))
    tab.click("Save time zone")

    wait(22h)  // It's 07:00 on March 2 in UTC, and 23:00 on March 1 in Los Angeles.
    expect ann.send(Server.account.me()).today == in_march(1)
    _ = book(ann, "Last hour", march(1, 1, 10, [europe]))
    wait(1h)
    expect book(ann, "Too late", march(1, 1, 10, [europe])) fails e
      and e.message == "The first day has already passed."
  })
}

test "only an editor sets the time zone, and only to one that exists" {
  play(() => {
    (ann, _) = open_office()
    expect ann.send(Server.time_zone.set(Edit.of("UTC", "Asia/Tokyo"))) fails e
      and e.kind is :forbidden
    expect signed_in("editor").send(Server.time_zone.set(Edit.of("UTC", "Mars"))) fails e
      and e.message == "Choose one of the listed time zones."
  })
}

// ## Today doesn't go back

fn today_for(user: TestClient) -> Int { user.send(Server.account.me()).today.day }

fn unbooked_on(user: TestClient, day: Int) -> Int? {
  user.send(Server.preview.mix(in_march(day), europe, :phone, :new))?.unbooked
}

const has_passed = "The first day has already passed."

test "a zone in which it's still yesterday doesn't let anyone book yesterday" {
  play(() => {
    (ann, _) = open_office()
    shown = offer_for(ann, march(1, 1, 10, [europe]))
    wait(22h + 50m)  // It's 07:50 on March 2 in UTC, and 20:50 on March 1 in Pago Pago.
    expect ann.send(accepting(shown)) fails e and e.message == has_passed

    set_time_zone("Pacific/Pago_Pago")
    expect ann.send(accepting(shown)) fails e and e.message == has_passed
    kill()
    start([])
    expect offer_for(ann, shown.request) fails e and e.message == has_passed
    _ = book(ann, "Today", march(2, 2, 10, [europe]))

    wait(27h)  // March 2 lasts until its midnight in Pago Pago, which is ten minutes away.
    expect today_for(ann) == 2
    wait(10m)
    expect today_for(ann) == 3
  })
}

test "a zone in which it's still yesterday neither frees that day nor reopens an ended campaign" {
  play(() => {
    (ann, _) = open_office()
    running = book(ann, "Sale", march(1, 9, 30, [europe]))
    ended = book(ann, "App", march(1, 1, 5, [europe]))
    wait(22h)
    set_time_zone("Pacific/Pago_Pago")
    expect cancel_as(ann, ended) fails e and e.message == "That campaign has already ended."
    cancel_as(ann, running)
    expect unbooked_on(ann, 1) == 65 and unbooked_on(ann, 2) == 100
  })
}

test "a zone in which it's already tomorrow ends today for good" {
  play(() => {
    (ann, _) = open_office()
    wait(2h)  // It's 01:00 on March 2 in Kiritimati.
    for zone in ["Pacific/Kiritimati", "UTC", "Pacific/Pago_Pago", "Pacific/Kiritimati"] {
      set_time_zone(zone)
      expect today_for(ann) == 2
    }
  })
}

test "a clock that's set back doesn't reopen a day before the latest booking" {
  play(() => {
    (ann, _) = open_office()
    running = book(ann, "Sale", march(1, 9, 30, [europe]))
    wait(48h)
    _ = book(ann, "App", march(8, 9, 5, [europe]))
    move_clock(-48h)
    expect book(ann, "Too late", march(2, 2, 10, [europe])) fails e and e.message == has_passed
    cancel_as(ann, running)
    expect unbooked_on(ann, 2) == 70 and unbooked_on(ann, 3) == 100
  })
}

test "a fast clock can be put right if people have only signed in and looked" {
  play(() => {
    (ann, _) = open_office()
    move_clock(240h)
    expect today_for(signed_in("bo")) == 11
    move_clock(-240h)
    _ = book(ann, "Sale", march(1, 1, 10, [europe]))
  })
}
