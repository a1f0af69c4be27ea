import test_tabs { css }
import server/scenarios { wait }
import ./account { signed_in }
import ./helpers { book, europe, in_march, march, open_office }
import ./main { play }

with scenarios

test "today lasts until midnight in the time zone that the editor chose" with test_tabs {
  play(() => {
    ((ann, _), tab) = (open_office(), signed_in("editor").open_tab("/regions"))
    tab.type("Time zone", "los angeles")
    tab.click(css("[role=option]", text: "America/Los Angeles"))
    tab.click("Save time zone")

    wait(22h)  // It's 07:00 on March 2 in UTC, and 23:00 on March 1 in Los Angeles.
    expect ann.send(Server.account.me()).today == in_march(1)
    _ = book(ann, "Last hour", march(1, 1, 10, [europe]))
    wait(1h)
    expect book(ann, "Too late", march(1, 1, 10, [europe])) fails e
      and e.message == "The first day has already passed."
  })
}

test "only an editor sets the time zone, and only to one that exists" {
  play(() => {
    (ann, _) = open_office()
    expect ann.send(Server.time_zone.set(Edit.of("UTC", "Asia/Tokyo"))) fails e
      and e.kind is :forbidden
    expect signed_in("editor").send(Server.time_zone.set(Edit.of("UTC", "Mars"))) fails e
      and e.message == "Choose one of the listed time zones."
  })
}
