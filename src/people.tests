import tasks
import test_tabs { css }
import server/scenarios { TestClient, checkpoint, kill, move_clock, start }
import ./main { play, play_on }
import ./people
import ./roles { Role }
import ./helpers/accounts {
  accept, id_of, invited, joined, listed_person, mailed_code, moderator, send_invitation, signed_in,
  with_new_password,
}
import ./helpers/old_data

test "an admin invites someone as a moderator, demotes them, and disables them"
    with scenarios, test_tabs {
  play(() => {
    (office, since) = (signed_in("admin").open_tab("/account"), checkpoint())
    office.click("People")
    office.type("Their name", "ann")
    office.type("Their email", "ann@example.com")
    office.type("Their role", "moderator")
    office.click("Invite")
    expect accept(mailed_code("ann", since))

    ann = signed_in("ann")
    expect ann.send(Server.people.list()).size == 2
    office.click("Change ann@example.com")
    office.click("Make writer")
    expect ann.send(Server.people.list()) fails e and e.kind is :forbidden
    office.click("Change ann@example.com")
    office.click("Disable")
    expect office.has_text(css("tbody"), "writer") and office.has_text(css("tbody"), "disabled")
    expect ann.send(Server.people.list()) fails e and e.kind is :signed_out
  })
}

test "a moderator invites a writer, and disables them" with scenarios {
  play(() => {
    mo = moderator("mo")
    expect accept(send_invitation(mo, "ann"))
    ann = signed_in("ann")
    expect not ann.send(Server.account.is_moderator())
    mo.send(Server.people.set_disabled(id_of(mo, "ann"), true))
    expect ann.send(Server.account.my_name()) fails e and e.kind is :signed_out
  })
}

test "moderators can't give a role, or change their equals or an admin" with scenarios {
  play(() => {
    (ann, _) = (moderator("ann"), moderator("bo"))
    inviting = Server.people.invite("cy", "cy@example.com", :moderator)
    expect ann.send(inviting) fails e and e.kind is :forbidden
    for person in ann.send(Server.people.list()) {
      expect ann.send(Server.people.set_disabled(person.id, true)) fails e and e.kind is :forbidden
    }
  })
}

test "an admin can disable another, even the first, but not themselves" with scenarios {
  play(() => {
    ((ann, ann_id), first) = (invited("ann", :admin), signed_in("admin"))
    ann.send(Server.people.set_disabled(id_of(ann, "admin"), true))
    expect first.send(Server.people.list()) fails e and e.kind is :signed_out
    expect ann.send(Server.people.set_disabled(ann_id, true)) fails e and e.kind is :forbidden
  })
}

// ## Invitations whose senders lose their standing

test "a withdrawn invitation's link is refused, and its address can join as a writer"
    with scenarios, test_tabs {
  play(() => {
    admin = signed_in("admin")
    code = send_invitation(admin, "di", :moderator)
    office = admin.open_tab("/people")
    office.click("Change di@example.com")
    office.click("Withdraw invitation")
    expect not office.is_visible("di@example.com") and not accept(code)
    _ = joined("di")
    expect listed_person(admin, "di")?.role == Role.writer
  })
}

test "disabling someone withdraws just their own unaccepted invitations, for good"
    with scenarios, test_tabs {
  play(() => {
    ((mo, mo_id), admin) = (invited("mo", :admin), signed_in("admin"))
    a = send_invitation(mo, "a", :admin)
    expect accept(send_invitation(mo, "b"))
    c = send_invitation(admin, "c")
    kill()
    start([])
    office = admin.open_tab("/people")
    expect office.is_visible("a@example.com")
    office.click("Change mo@example.com")
    office.click("Disable")
    expect not office.is_visible("a@example.com") and not accept(a)
    admin.send(Server.people.set_disabled(mo_id, false))
    expect not accept(a)

    _ = joined("a")
    expect listed_person(admin, "a")?.role == Role.writer
    expect signed_in("b").send(Server.account.my_name()) == "b"
    _ = with_new_password("b")
    expect accept(c)
  })
}

test "lowering a role withdraws the invitations that they sent last, and raising it withdraws none"
    with scenarios {
  play(() => {
    ((mo, mo_id), admin) = (invited("mo", :admin), signed_in("admin"))
    a = send_invitation(mo, "a", :admin)
    _ = send_invitation(mo, "d", :admin)
    d = send_invitation(admin, "d", :moderator)
    admin.send(Server.people.set_role(mo_id, :moderator))
    expect not accept(a)
    expect accept(d) and listed_person(admin, "d")?.role == Role.moderator

    e = send_invitation(signed_in("mo"), "e")
    admin.send(Server.people.set_role(mo_id, :admin))
    expect accept(e) and not accept(a)
  })
}

test "an invitation whose sender isn't known stands, unless it has been sent again" with scenarios {
  play_on(old_data.before_senders, () => {
    move_clock(-24h * 51)
    (admin, is_sent_again) = (with_new_password("admin"), each(false, true))
    code = if is_sent_again {
      send_invitation(with_new_password("mo"), "a")
    } else {
      old_data.code_before_senders
    }

    admin.send(Server.people.set_disabled(id_of(admin, "mo"), true))
    expect accept(code) != is_sent_again
  })
}

test "an invitation that was saved with its sender's count works until they're disabled again"
    with scenarios {
  play_on(old_data.before_revocations, () => {
    move_clock(-24h * 51)
    (admin, is_disabled) = (with_new_password("admin"), each(false, true))
    expect scenarios.stored_rows("demotions").size == 1
    if is_disabled {
      admin.send(Server.people.set_disabled(id_of(admin, "mo"), true))
    }

    expect accept(old_data.code_before_revocations) != is_disabled
  })
}

type Sender = mo | max
type Guest = a | b | c
type Event = disabled(Sender) | given(Sender, Role) | accepts(Guest) | withdrawn(Guest)

// Who is staff and whose link should work, going by NOTES.md alone.
data Office {
  roles: Map<Sender, Role> = Map.of(Sender.all, sender => (sender, Role.admin)),
  pending: Map<Guest, (Sender, Text)> = Map(),
  members: List<Guest> = [],
  ended_codes: List<Text> = [],
}

fn Office.end(edit self, guest: Guest) {
  if @pending.swap_remove(guest) is some((_, code)) { @ended_codes.push(code) }
}

fn Office.end_all_from(edit self, sender: Sender) {
  for guest in Guest.all {
    if @pending.get(guest)?.0 == sender { @end(guest) }
  }
}

// This leaves out the invitations that a sender isn't allowed to make.
fn Office.invite(edit self, admin: TestClient, sender: Sender, guest: Guest, role: Role) {
  outranks = listed_person(admin, guest.name)?.role is none | some(:writer)
  is_admin = @roles.get(sender) == Role.admin
  is_allowed = is_admin or (@roles.get(sender) == Role.moderator and outranks)
  if not is_allowed or @members.has(guest) { return }
  code = send_invitation(signed_in(sender.name), guest.name, if is_admin { role } else { :writer })
  @end(guest)
  @pending[guest] = (sender, code)
}

fn Office.undergo(edit self, admin: TestClient, event: Event) {
  match event {
    :disabled(sender) => {
      for is_disabled in [true, false] {
        admin.send(Server.people.set_disabled(id_of(admin, sender.name), is_disabled))
      }

      @end_all_from(sender)
    }
    :given(sender, role) => {
      admin.send(Server.people.set_role(id_of(admin, sender.name), role))
      if @roles.get(sender) is some(was) and role.rank() < was.rank() { @end_all_from(sender) }
      @roles[sender] = role
    }
    :accepts(guest) => if @pending.swap_remove(guest) is some((_, code)) {
      expect accept(code)
      @members.push(guest)
    }
    :withdrawn(guest) => if @pending.has(guest) {
      admin.send(Server.people.withdraw(id_of(admin, guest.name)))
      @end(guest)
    }
  }
}

type Rounds = List<(Sender, Guest, Role, Event)> where it.size <= 8

test "whatever happens to the staff, a link works just if its sender has kept their standing" (
  rounds: Rounds,
) with scenarios {
  set_time_limit(5m)
  play(() => {
    for sender in Sender.all { _ = invited(sender.name, :admin) }
    admin = signed_in("admin")
    var office = Office {}
    for (sender, guest, role, event) in rounds {
      office.invite(admin, sender, guest, role)
      office.undergo(admin, event)
      for other in Guest.all {
        is_listed = office.pending.has(other) or office.members.has(other)
        expect (listed_person(admin, other.name) is not none) == is_listed
      }
    }

    for code in office.ended_codes { expect not accept(code) }
    for _, (_, code) in office.pending { expect accept(code) }
  })
}

test "an invitation that's sent just as its sender loses their standing doesn't last"
    with scenarios {
  play(() => {
    ((mo, mo_id), admin) = (invited("mo", :admin), signed_in("admin"))
    removal =
      each(Server.people.set_disabled(mo_id, true), Server.people.set_role(mo_id, :moderator))
    simulate(only: [], () => {
      replies = tasks.map_index(2, i => if i == 0 {
        mo.post_call(Server.people.invite("a", "a@example.com", :admin))
      } else {
        admin.post_call(removal)
      })

      expect replies[1].status() == 200 and listed_person(admin, "a") is none
    })
  })
}

test "a link that's used just as its sender is disabled either makes a member or is refused"
    with scenarios {
  play(() => {
    ((mo, mo_id), admin) = (invited("mo", :admin), signed_in("admin"))
    code = send_invitation(mo, "a")
    simulate(only: [], () => {
      worked = tasks.map_index(2, i => if i == 0 {
        accept(code)
      } else {
        admin.post_call(Server.people.set_disabled(mo_id, true)).status() == 200
      })

      expect worked[1]
      expect listed_person(admin, "a")?.is_invited == if worked[0] { some(false) } else { none }
    })
  })
}
