import tasks
import test_tabs { open_tab }
import server/scenarios { TestClient, anonymous, checkpoint, kill, start, wait }
import ./account { mailed_code, signed_in }
import ./main { play }
import ./people
import ./reset
import ./roles { Role }

// Returns someone whom the editor has invited, and their account's id.
pub fn invited(name: Str, role: Role = :viewer) -> (TestClient, Text) {
  (editor, since) = (signed_in("editor"), checkpoint())
  editor.send(Server.people.invite(name, "{name}@example.com", role))
  anonymous().send(Server.reset.set_password(mailed_code(name, since), "a-password"))
  (signed_in(name), id_of(editor, name))
}

fn id_of(editor: TestClient, name: Str) -> Text {
  everyone = editor.send(Server.people.list())
  copy (everyone.first_where(it => it.email == "{name}@example.com") else panic("not listed")).id
}

test "an editor invites someone as an editor, demotes them, and disables them"
    with scenarios, test_tabs {
  play(() => {
    (office, since) = (signed_in("editor").open_tab("/account"), checkpoint())
    office.click("People")
    office.click("Invite someone")
    office.type("Their name", "ann")
    office.type("Their email", "ann@example.com")
    office.type("Their role", "editor")
    office.click("Invite")
    anonymous().send(Server.reset.set_password(mailed_code("ann", since), "a-password"))

    ann = signed_in("ann")
    expect ann.send(Server.people.list()).size == 2
    office.click("Change ann@example.com")
    office.click("Make viewer")
    expect ann.send(Server.people.list()) fails e and e.kind is :forbidden
    office.click("Change ann@example.com")
    office.click("Disable")
    expect ann.send(Server.people.list()) fails e and e.kind is :signed_out
  })
}

test "nobody but an editor can invite someone, give a role or disable an account" with scenarios {
  play(() => {
    ((ann, ann_id), (_, bo_id)) = (invited("ann", each(:viewer, :marketer)), invited("bo"))
    inviting = Server.people.invite("cy", "cy@example.com", :viewer)
    expect ann.send(inviting) fails e and e.kind is :forbidden
    expect ann.send(Server.people.set_role(ann_id, :editor)) fails e and e.kind is :forbidden
    expect ann.send(Server.people.set_disabled(bo_id, true)) fails e and e.kind is :forbidden
  })
}

test "an editor can disable another, even the first, but not themselves" with scenarios {
  play(() => {
    ((ann, ann_id), first) = (invited("ann", :editor), signed_in("editor"))
    ann.send(Server.people.set_disabled(id_of(ann, "editor"), true))
    expect first.send(Server.people.list()) fails e and e.kind is :signed_out
    expect ann.send(Server.people.set_disabled(ann_id, true)) fails e and e.kind is :forbidden
  })
}

// ## The invitations of an editor who leaves

// Returns the code in the link that they're mailed.
fn invite_as(sender: TestClient, name: Str, role: Role) -> Text {
  since = checkpoint()
  sender.send(Server.people.invite(name, "{name}@example.com", role))
  mailed_code(name, since)
}

fn accept(code: Str) {
  anonymous().send(Server.reset.set_password(code, "a-password"))
}

fn is_dead(code: Str) -> Bool {
  accept(code) catch e { return e.code == "bad_code" }
  false
}

fn listed_names(editor: TestClient) -> List<Text> {
  editor.send(Server.people.list()).map(it => it.name)
}

test "disabling or demoting an editor withdraws their open invitations, for good"
    with scenarios, test_tabs {
  play(() => {
    ((eve, eve_id), first) = (invited("eve", :editor), signed_in("editor"))
    (p, q) = (invite_as(eve, "p", :editor), invite_as(eve, "q", :viewer))
    accept(invite_as(eve, "r", :marketer))
    s = invite_as(first, "s", :editor)
    kill()
    start([])

    office = first.open_tab("/people")
    office.click("Change eve@example.com")
    office.click(each("Disable", "Make marketer", "Make viewer"))
    expect listed_names(first) == ["Editor", "eve", "r", "s"]
    expect office.is_visible("s@example.com") and not office.is_visible("p@example.com")
    expect is_dead(p) and is_dead(q)

    wait(11m)
    since = checkpoint()
    for name in ["p", "q"] {
      anonymous().send(Server.reset.send_link("{name}@example.com"))
    }

    wait(1m)
    expect since.outgoing_calls("MAIL").is_empty()
    expect signed_in("r").send(Server.account.me()).role is :marketer
    accept(s)
    expect signed_in("s").send(Server.account.me()).role is :editor

    first.send(Server.people.set_disabled(eve_id, false))
    first.send(Server.people.set_role(eve_id, :editor))
    expect is_dead(p)
    again = invite_as(first, "p", :viewer)
    expect is_dead(p)
    accept(again)
    expect signed_in("p").send(Server.account.me()).role is :viewer
  })
}

test "an invitation belongs to whoever sent it last" with scenarios {
  play(() => {
    ((eve, eve_id), first) = (invited("eve", :editor), signed_in("editor"))
    (_, _) = (invite_as(eve, "p", :editor), invite_as(first, "q", :editor))
    (p, q) = (invite_as(first, "p", :editor), invite_as(eve, "q", :editor))
    first.send(Server.people.set_disabled(eve_id, true))
    expect is_dead(q)
    accept(p)
    expect listed_names(first) == ["Editor", "eve", "p"]
  })
}

test "someone who accepts as their sender is disabled has an account, or is gone" with scenarios {
  play(() => {
    ((eve, eve_id), first) = (invited("eve", :editor), signed_in("editor"))
    code = invite_as(eve, "q", :editor)
    racers = [
      anonymous().new_call(Server.reset.set_password(code, "a-password")),
      first.new_call(Server.people.set_disabled(eve_id, true)),
    ]
    replies = simulate(only: [], () => tasks.map_index(2, i => racers[i].send()))
    expect replies[1].status() < 300
    if replies[0].status() < 300 {
      expect listed_names(signed_in("q")) == ["Editor", "eve", "q"]
    } else {
      expect listed_names(first) == ["Editor", "eve"] and is_dead(code)
    }
  })
}

test "an invitation that's sent as its sender is disabled or demoted doesn't last" with scenarios {
  play(() => {
    ((eve, eve_id), first) = (invited("eve", :editor), signed_in("editor"))
    racers = [
      eve.new_call(Server.people.invite("p", "p@example.com", :editor)),
      first.new_call(
        each(Server.people.set_disabled(eve_id, true), Server.people.set_role(eve_id, :marketer))
      ),
    ]
    replies = simulate(only: [], () => tasks.map_index(2, i => racers[i].send()))
    expect replies[1].status() < 300 and listed_names(first) == ["Editor", "eve"]
  })
}
