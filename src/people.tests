import test_tabs { open_tab }
import server/scenarios { TestClient, anonymous, checkpoint, kill, start, wait }
import ./account
import ./helpers {
  accept_invitation, book, id_of, invite_as, invited, is_success, mailed_code, open_office, race,
  signed_in, spring,
}
import ./main { play }
import ./people
import ./reset
import ./roles { Role }

test "an editor invites someone as an editor, demotes them, and disables them"
    with scenarios, test_tabs {
  play(() => {
    (office, since) = (signed_in("editor").open_tab("/account"), checkpoint())
    office.click("People")
    office.click("Invite someone")
    office.type("Their name", "ann")
    office.type("Their email", "ann@example.com")
    office.type("Their role", "editor")
    office.click("Invite")
    accept_invitation(mailed_code("ann", since))

    ann = signed_in("ann")
    expect ann.send(Server.people.list()).size == 2
    office.click("Change ann@example.com")
    office.click("Make viewer")
    expect ann.send(Server.people.list()) fails e and e.kind is :forbidden
    office.click("Change ann@example.com")
    office.click("Disable")
    expect ann.send(Server.people.list()) fails e and e.kind is :signed_out
  })
}

test "nobody but an editor can invite someone, give a role or disable an account" with scenarios {
  play(() => {
    ((ann, ann_id), (_, bo_id)) = (invited("ann", each(:viewer, :marketer)), invited("bo"))
    inviting = Server.people.invite("cy", "cy@example.com", :viewer)
    expect ann.send(inviting) fails e and e.kind is :forbidden
    expect ann.send(Server.people.set_role(ann_id, :editor)) fails e and e.kind is :forbidden
    expect ann.send(Server.people.set_disabled(bo_id, true)) fails e and e.kind is :forbidden
  })
}

test "an editor can disable another, even the first, but not themselves" with scenarios {
  play(() => {
    ((ann, ann_id), first) = (invited("ann", :editor), signed_in("editor"))
    ann.send(Server.people.set_disabled(id_of(ann, "editor"), true))
    expect first.send(Server.people.list()) fails e and e.kind is :signed_out
    expect ann.send(Server.people.set_disabled(ann_id, true)) fails e and e.kind is :forbidden
  })
}

fn is_dead(code: Str) -> Bool {
  accept_invitation(code) catch e { return e.code == "bad-link" }
  false
}

test "an invitation works for a week, and can then be sent again" with scenarios {
  play(() => {
    _ = open_office()
    code = invite_as(signed_in("editor"), "p", :marketer)
    if each(true, false) {
      wait(24h * 6 + 23h)
      accept_invitation(code)
    } else {
      wait(24h * 7 + 1h)
      editor = signed_in("editor")
      expect is_dead(code)
      expect editor.send(Server.people.list()).filter(it => it.is_invited).map(it => it.name)
        == ["p"]
      accept_invitation(invite_as(editor, "p", :marketer))
    }

    expect book(signed_in("p"), "Spring", spring()) succeeds
  })
}

// ## The invitations of an editor who leaves

fn listed_names(editor: TestClient) -> List<Text> {
  editor.send(Server.people.list()).map(it => it.name)
}

test "disabling or demoting an editor withdraws their open invitations, for good"
    with scenarios, test_tabs {
  play(() => {
    ((eve, eve_id), first) = (invited("eve", :editor), signed_in("editor"))
    (p, q) = (invite_as(eve, "p", :editor), invite_as(eve, "q", :viewer))
    accept_invitation(invite_as(eve, "r", :marketer))
    s = invite_as(first, "s", :editor)
    kill()
    start([])

    office = first.open_tab("/people")
    office.click("Change eve@example.com")
    office.click(each("Disable", "Make marketer", "Make viewer"))
    expect listed_names(first) == ["Editor", "eve", "r", "s"]
    expect office.is_visible("s@example.com") and not office.is_visible("p@example.com")
    expect is_dead(p) and is_dead(q)

    office.close()
    wait(11m)
    since = checkpoint()
    for name in ["p", "q"] {
      anonymous().send(Server.reset.send_link("{name}@example.com"))
    }

    wait(1m)
    expect since.outgoing_calls("MAIL").is_empty()
    expect signed_in("r").send(Server.account.me()).role is :marketer
    accept_invitation(s)
    expect signed_in("s").send(Server.account.me()).role is :editor

    first.send(Server.people.set_disabled(eve_id, false))
    first.send(Server.people.set_role(eve_id, :editor))
    expect is_dead(p)
    again = invite_as(first, "p", :viewer)
    expect is_dead(p)
    accept_invitation(again)
    expect signed_in("p").send(Server.account.me()).role is :viewer
  })
}

test "an invitation belongs to whoever sent it last" with scenarios {
  play(() => {
    ((eve, eve_id), first) = (invited("eve", :editor), signed_in("editor"))
    (_, _) = (invite_as(eve, "p", :editor), invite_as(first, "q", :editor))
    (p, q) = (invite_as(first, "p", :editor), invite_as(eve, "q", :editor))
    first.send(Server.people.set_disabled(eve_id, true))
    expect is_dead(q)
    accept_invitation(p)
    expect listed_names(first) == ["Editor", "eve", "p"]
  })
}

test "someone who accepts as their sender is disabled has an account, or is gone" with scenarios {
  play(() => {
    ((eve, eve_id), first) = (invited("eve", :editor), signed_in("editor"))
    code = invite_as(eve, "q", :editor)
    replies = race([
      anonymous().new_call(Server.reset.set_password(code, "a-password")),
      first.new_call(Server.people.set_disabled(eve_id, true)),
    ])
    expect is_success(replies[1])
    if is_success(replies[0]) {
      expect listed_names(signed_in("q")) == ["Editor", "eve", "q"]
    } else {
      expect listed_names(first) == ["Editor", "eve"] and is_dead(code)
    }
  })
}

test "an invitation that's sent as its sender is disabled or demoted doesn't last" with scenarios {
  play(() => {
    ((eve, eve_id), first) = (invited("eve", :editor), signed_in("editor"))
    replies = race([
      eve.new_call(Server.people.invite("p", "p@example.com", :editor)),
      first.new_call(
        each(Server.people.set_disabled(eve_id, true), Server.people.set_role(eve_id, :marketer))
      ),
    ])
    expect is_success(replies[1]) and listed_names(first) == ["Editor", "eve"]
  })
}

// The last build that didn't save senders saved these, in a scene where Eve invited P as an editor.
const old_state_0: [u8] = embed "../test/before_senders/state.0"
const old_state_1: [u8] = embed "../test/before_senders/state.1"
const old_code = "14f298811f907c5f6dcef0fd164d99en"

test "an invitation from before senders were saved stays, unless it's sent again" with scenarios {
  play(files: [("data/state.0", old_state_0), ("data/state.1", old_state_1)], () => {
    // Every scene gives its calls the same keys, so let the store forget that one's.
    wait(48h)
    (first, is_sent_again) = (signed_in("editor"), each(false, true))
    code = if is_sent_again { invite_as(signed_in("eve"), "p", :editor) } else { Text(old_code) }
    first.send(Server.people.set_disabled(id_of(first, "eve"), true))
    expect listed_names(first).has("p") == not is_sent_again and is_dead(code) == is_sent_again
  })
}

// ## Any history of accounts, beside a plain model

// Eve and Fay start as editors, and the others have no account.
type Colleague = eve | fay | pat | quin
type Guest = pat | quin

// The first editor does all but the inviting and the accepting.
type Event =
  | accept(Guest)
  | disable(Colleague)
  | enable(Colleague)
  | set_role(Colleague, Role)
  | withdraw(Guest)
  | restart

// Each step is an invitation, and then something else that happens.
data Step { sender: Colleague, guest: Guest, role: Role, event: Event }
type History = List<Step> where it.size <= 8

// `sender` is none once they've accepted.
data Account { role: Role, is_disabled: Bool = false, sender: Text? = none, code: Text = "" }

data Model { accounts: Map<Text, Account>, codes: List<Text> = [] }

fn Model.is_editor(self, name: Str) -> Bool {
  @accounts.get(name) is some(it)
    and it.role is :editor
    and not it.is_disabled
    and it.sender is none
}

fn Model.invite(edit self, sender: Str, guest: Str, role: Role) {
  is_taken = @accounts.get(guest) is some(it) and (it.sender is none or it.is_disabled)
  if is_taken or not @is_editor(sender) { return }
  code = invite_as(signed_in(sender), guest, role)
  @codes.push(code)
  @accounts[guest] = Account { role, sender: Text(sender), code }
}

fn Model.apply(edit self, first: TestClient, event: Event) {
  match event {
    :accept(guest) => if edit @accounts.get(guest.name) is some(it) and it.code != "" {
      accept_invitation(it.code)
      (it.sender, it.code) = (none, "")
    }
    :disable(who) => if edit @accounts.get(who.name) is some(it) {
      first.send(Server.people.set_disabled(id_of(first, who.name), true))
      (it.is_disabled, it.code) = (true, "")
    }
    :enable(who) => if edit @accounts.get(who.name) is some(it) {
      first.send(Server.people.set_disabled(id_of(first, who.name), false))
      it.is_disabled = false
    }
    :set_role(who, role) => if edit @accounts.get(who.name) is some(it) {
      first.send(Server.people.set_role(id_of(first, who.name), role))
      it.role = role
    }
    :withdraw(guest) => if @accounts.get(guest.name)?.sender is not none {
      first.send(Server.people.withdraw(id_of(first, guest.name)))
      @accounts.retain((name, _) => name != guest.name)
    }
    :restart => {
      kill()
      start([])
    }
  }

  editors = @accounts.keys().filter(name => @is_editor(name))
  @accounts.retain((_, it) => not (it.sender is some(sender) and not editors.has(sender)))
}

test "a link works only while its latest sender has been an editor ever since" (history: History)
    with scenarios {
  set_time_limit(5m)
  play(() => {
    for name in ["eve", "fay"] { _ = invited(name, :editor) }
    first = signed_in("editor")
    var model = Model {
      accounts: Map.of(["eve", "fay"], name => (Text(name), Account { role: :editor })),
    }

    for step in history {
      model.invite(step.sender.name, step.guest.name, step.role)
      model.apply(first, step.event)
      others = first.send(Server.people.list()).filter(it => it.may_change)
      expect others.map(it => (it.name, it.role, it.is_disabled, it.is_invited))
        == model.accounts.map((name, it) => (name, it.role, it.is_disabled, it.sender is not none))
    }

    for code in model.codes {
      expect is_dead(code) == not model.accounts.any((_, it) => it.code == code)
    }
  })
}
