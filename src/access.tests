import calls { Edit }
import server/access_test { Customer }
import server/scenarios { Reply, TestClient, anonymous, checkpoint }
import server/two_worlds
import ./account
import ./helpers {
  accept_invitation, accepting, book, book_around, cancel_as, fill_as, free_gaps, in_march,
  invite_as, invited, joined, march, offer_for, quoted, reword_as, signed_in, withdraw_as,
}
import ./main { play }
import ./people
import ./regions
import ./calendar
import ./campaigns
import ./preview
import ./time_zone

// This finds each export by itself, and fails if a user can change what's another's, or use what's
// above their role. What everyone on staff may see is listed as shared.
test "each route keeps users apart" with scenarios {
  set_time_limit(5m)
  access_test.run(play, set_up_users, [
    :shared("/_calls/account/join"),
    :shared("/_calls/reset/*"),
    :shared("/_calls/calendar/month"),
    :shared("/_calls/campaigns/details"),
    :shared("/_calls/campaigns/list"),
    :shared("/_calls/preview/mix"),
    :shared("/_calls/quote/for_request"),
    :shared("/_calls/regions/list"),
    :shared("/_calls/regions/still_booked"),
    :shared("/_calls/time_zone/choices"),
  ])
}

// This plays a scene twice, changing only a secret, and fails if any route then sends an outsider
// something different.
test "only an editor can tell what someone's email address is" with scenarios {
  set_time_limit(5m)
  two_worlds.run(play, worlds => {
    (editor, (bo, _)) = (signed_in("editor"), invited("bo", :marketer))
    _ = worlds.secretly_either(
      owner: editor,
      outsiders: [bo, anonymous()],
      () => editor.post_call(Server.people.invite("Ann", "ann@example.com", :viewer)),
      () => editor.post_call(Server.people.invite("Ann", "amy@example.com", :viewer)),
    )

    expect bo.send(Server.time_zone.set(Edit.of("UTC", "Asia/Tokyo"))) fails _
  })
}

test "a campaign doesn't give away the address of whoever booked or canceled it" with scenarios {
  set_time_limit(5m)
  two_worlds.run(
    play,
    worlds => {
      (editor, (bo, _)) = (signed_in("editor"), invited("bo", :marketer))
      editor.send(Server.regions.add("Europe"))
      _ = worlds.secretly_either(
        owner: editor,
        outsiders: [bo, anonymous()],
        () => ann_joins_and_books(editor, "ann"),
        () => ann_joins_and_books(editor, "amy"),
      )

      expect quoted(bo, march(1, 9, 60, [1])).rivals.size == 1
      expect bo.send(Server.preview.mix(none, 1, :phone, :new))?.unbooked == 40
      expect anonymous().send(Server.preview.mix(none, 1, :phone, :new)) fails _
      expect bo.send(Server.time_zone.set(Edit.of("UTC", "Asia/Tokyo"))) fails _
      for hers in bo.send(Server.campaigns.list()) {
        expect cancel_as(bo, hers.id) fails e and e.kind is :forbidden
        expect reword_as(bo, hers.id, hers.banner) fails e and e.kind is :forbidden
      }

      // Sign-in is an exception below, since Ann's own password would be replayed. This is a guess.
      expect anonymous().send(Server.account.sign_in("ann@example.com", "a-wrong-one")) fails _
    },
    except: ["POST /_calls/account/sign_in"],
  )
}

fn ann_joins_and_books(editor: TestClient, mailbox: Str) -> Reply {
  accept_invitation(invite_as(editor, "Ann", :marketer, mailbox: mailbox))
  ann = signed_in(mailbox)
  cancel_as(ann, book(ann, "Launch", march(1, 9, 60, [1])))
  ann.post_call(accepting(offer_for(ann, march(1, 9, 60, [1]))))
}

const all_but_signing_in =
  "/_calls/* except /_calls/account/join /_calls/account/sign_in /_calls/reset/* /_calls/sign_out"

const beyond_a_viewer = "/_calls/people/* /_calls/quote/* /_calls/requests/* /_calls/time_zone/set "
  + "/_calls/campaigns/* /_calls/gaps/* /_calls/regions/* /_calls/withdrawals/* "
  + "except /_calls/campaigns/list /_calls/campaigns/details /_calls/regions/list "
  + "/_calls/regions/still_booked"

// This is called for each of two marketers, on one server.
fn set_up_users(name: Str) -> Customer {
  (signed_out, editor) = (joined("old-{name}"), signed_in("editor"))
  expect signed_out.post("/_calls/sign_out", "").status() == 204
  ((marketer, _), (leaver, leaver_id)) = (invited(name, :marketer), invited("left-{name}", :editor))
  viewer = joined("viewer-{name}")
  for _ in 0..2 {
    editor.send(Server.regions.add("Region {editor.send(Server.regions.list()).size + 1}"))
  }

  _ = book(marketer, "Sale by {name}", march(8, 9, 1, [1, 2]))
  _ = marketer.send(Server.calendar.month(in_march(8).year_month(), none, none, none))
  dropped = book(marketer, "Launch by {name}", march(8, 9, 1, [1]))
  reword_as(marketer, dropped, marketer.send(Server.campaigns.details(dropped)).summary.banner)
  cancel_as(marketer, dropped)

  room = quoted(marketer, march(12, 12, 1, [1])).rooms[0].percent
  in_the_way = book(marketer, "Flash by {name}", march(12, 12, room, [1]))
  patchy = book_around(marketer, "Spring by {name}", march(11, 12, 1, [1]))
  cancel_as(marketer, in_the_way)
  fill_as(marketer, patchy, free_gaps(marketer, patchy))
  withdraw_as(marketer, book(marketer, "Tour by {name}", march(8, 9, 1, [1, 2])), 2)
  Customer {
    people: [marketer],
    staff: [copy editor],
    staff_only: [
      "/_calls/people/*",
      "/_calls/regions/* except /_calls/regions/list /_calls/regions/still_booked",
      "/_calls/time_zone/set",
    ],
    refused: [
      (signed_out, all_but_signing_in),
      (anonymous(), all_but_signing_in),
      (viewer, beyond_a_viewer),
    ],
    leavers: [(leaver, editor.new_call(Server.people.set_disabled(leaver_id, true)))],
  }
}
