import calls { Seen }
import server/scenarios { checkpoint, last_as_reply, wait }
import ./campaigns
import ./helpers { book, cancel_as, europe, invited, march, only_mail_to, open_office, signed_in }
import ./main { play }
import ./people

with scenarios

test "an owner is mailed who canceled their campaign, and why" {
  play(() => {
    ((ann, _), editor) = (open_office(), signed_in("editor"))
    id = book(ann, "Sale", march(8, 14, 60, [europe]))
    (seen, since) =
      (Seen.of(editor.send(Server.campaigns.details(id)).summary.banner), checkpoint())
    editor.send(Server.campaigns.cancel(id, seen, "The price is wrong."))
    wait(1m)
    expect only_mail_to("ann", since) == [
      "Editor has canceled your campaign, Sale.",
      "Their reason: The price is wrong.",
      "https://app.example/campaigns/{id}",
    ]
  })
}

test "nothing is mailed to an owner who canceled it themselves, or who has left" {
  play(() => {
    ((ann, _), (cy, cy_id), editor) = (open_office(), invited("cy", :marketer), signed_in("editor"))
    since = checkpoint()
    cancel_as(ann, book(ann, "Sale", march(8, 14, 60, [europe])))
    id = book(cy, "App", march(8, 14, 60, [europe]))
    editor.send(Server.people.set_disabled(cy_id, true))
    cancel_as(editor, id)
    wait(1m)
    expect since.outgoing_calls("MAIL").is_empty()
  })
}
