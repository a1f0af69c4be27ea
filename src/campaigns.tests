import server/scenarios { anonymous, wait }
import ./account { signed_in }
import ./helpers { book, cancel_as, europe, free_kinds, march, open_office, reword_as }
import ./main { play }
import ./people { invited }

with scenarios

test "its owner or an editor can cancel a campaign, which frees its share" {
  play(() => {
    (ann, bo) = open_office()
    id = book(ann, "Sale", march(8, 14, 100, [europe]))
    user = signed_in(each("ann", "editor"))
    expect user.send(Server.campaigns.details(id)).may_change
    cancel_as(user, id)
    expect free_kinds(bo, march(8, 14, 100, [europe])) == 6
    expect cancel_as(user, id) fails e and e.message == "That campaign has already been canceled."
  })
}

test "nobody else can cancel or reword it" {
  play(() => {
    (ann, bo) = open_office()
    id = book(ann, "Sale", march(8, 14, 100, [europe]))
    shown = copy ann.send(Server.campaigns.details(id)).summary.banner
    refusal = "Only its owner or an editor can change or cancel a campaign."
    for other in [copy bo, invited("vi").0] {
      expect not other.send(Server.campaigns.details(id)).may_change
      expect cancel_as(other, id) fails e and e.message == refusal
      expect reword_as(other, id, shown) fails e and e.message == refusal
    }

    expect anonymous().send(Server.campaigns.cancel(id, Seen.of(shown), "")) fails e
      and e.kind is :signed_out
    expect free_kinds(bo, march(8, 14, 1, [europe])) == 0
  })
}

test "an owner who has been made a viewer can still cancel" {
  play(() => {
    (_, (cy, cy_id)) = (open_office(), invited("cy", :marketer))
    id = book(cy, "Sale", march(8, 14, 100, [europe]))
    signed_in("editor").send(Server.people.set_role(cy_id, :viewer))
    cancel_as(cy, id)
    expect cy.send(Server.campaigns.details(id)).summary.status is :canceled
  })
}

test "a campaign runs from its first day through its last, and then can't be canceled" {
  play(() => {
    (ann, _) = open_office()
    id = book(ann, "Sale", march(2, 3, 100, [europe]))
    for status in [Status.upcoming, Status.running, Status.running] {
      expect ann.send(Server.campaigns.details(id)).summary.status == status
      wait(24h)
    }

    expect cancel_as(ann, id) fails e and e.message == "That campaign has already ended."
  })
}

test "a campaign isn't canceled or reworded from a screen that shows its old wording" {
  play(() => {
    ((ann, _), editor) = (open_office(), signed_in("editor"))
    id = book(ann, "Sale", march(8, 14, 100, [europe]))
    shown = copy editor.send(Server.campaigns.details(id)).summary.banner
    reword_as(ann, id, shown)
    expect editor.send(Server.campaigns.cancel(id, Seen.of(shown), "")) fails e
      and e.code == "changed_elsewhere"
    expect reword_as(editor, id, shown) fails e and e.code == "changed_elsewhere"
  })
}
