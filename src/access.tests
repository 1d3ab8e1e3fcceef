import server/access_test { Customer }
import server/backend { fake_user }
import server/scenarios { anonymous, checkpoint, wait }
import server/two_worlds
import ./account
import ./judging { CaseKey }
import ./main { play }
import ./moderation
import ./people
import ./reports
import ./reset
import ./search
import ./stories
import ./story { new_story, take_turn }
import ./tales
import ./turns
import ./helpers/accounts { accept, id_of, invited, joined, mailed_code, moderator, signed_in }
import ./helpers/cast { Cast }
import ./helpers/moves {
  add_passage, first_case, ready_to_write, seen_by, send_report, shut_out, started,
}

// This fails if a user can see or change what's another's, or use what's only for staff. It finds
// each export by itself.
test "each route keeps users apart" with scenarios {
  set_time_limit(5m)
  access_test.run(play, set_up_users, [
    :shared("/_calls/account/join"),
    :shared("/_calls/reset/*"),
    :shared("/_calls/stories/*"),
    :shared("/_calls/turns/claim_story"),
    :shared_input("/_calls/turns/desk", "id"),  // Anyone may ask, but only the holder gets one.
  ])
}

// The test above lets a `:shared` route send anything. Each of the next ones plays a scene twice,
// changing only a secret, and fails if any route then sends an outsider something different.
test "only a moderator can tell what a member's email address is" with scenarios {
  set_time_limit(5m)
  two_worlds.run(play, worlds => {
    (admin, (bo, _)) = (signed_in("admin"), invited("bo"))
    expect bo.send(Server.moderation.start("The Key", 4)) fails _
    _ = worlds.secretly_either(
      owner: admin,
      outsiders: [bo, anonymous()],
      () => admin.post_call(Server.people.invite("Ann", "ann@example.com", :writer)),
      () => admin.post_call(Server.people.invite("Ann", "amy@example.com", :writer)),
    )
  })
}

test "no writer can tell the address of a holder, or of someone who is shut out" with scenarios {
  set_time_limit(5m)

  // Cy would be given Ann's own call to sign in, with her password. The test above tries that
  // route.
  two_worlds.run(play, except: ["POST /_calls/account/sign_in"], worlds => {
    (stranded, held, bo, cy) = (started(8), started(4), joined("bo"), joined("cy"))
    (admin, since) = (signed_in("admin"), checkpoint())
    _ = worlds.secretly_either(
      owner: admin,
      outsiders: [copy cy],
      () => admin.post_call(Server.people.invite("Ann", "ann@example.com", :writer)),
      () => admin.post_call(Server.people.invite("Ann", "amy@example.com", :writer)),
    )

    is_amy = admin.send(Server.people.list()).any(person => person.email == "amy@example.com")
    mailbox = if is_amy { "amy" } else { "ann" }
    expect accept(mailed_code(mailbox, since))
    ann = signed_in(mailbox)
    shut_out(stranded, ann, bo, cy)
    ann.send(Server.turns.claim_story(held))
  })
}

test "nobody else can tell what an earlier passage or a resolved thread says" with scenarios {
  set_time_limit(5m)
  two_worlds.run(play, worlds => {
    (id, ann, bo, cy) = (started(6), joined("ann"), joined("bo"), joined("cy"))
    _ = worlds.secretly_either(
      owner: ann,
      outsiders: [cy, signed_in("admin"), anonymous()],
      () => ann.post_call(ready_to_write(ann, id, "The butler did it.", opens: "A key")),
      () => ann.post_call(
        ready_to_write(ann, id, "It was the cook, in the end.", opens: "A ladle")
      ),
    )
    add_passage(bo, id, "Two.", resolves: 1)

    // The test can't make up a mailed code by itself.
    (_, since) = (joined("di"), checkpoint())
    cy.send(Server.reset.send_link("di@example.com"))
    cy.send(Server.reset.set_password(mailed_code("di", since), "another-password"))

    cy.send(Server.turns.claim_story(id))
    cy.send(Server.turns.hand_back(id, 3))
    cy.send(Server.turns.claim_story(id))
  })
}

test "without claiming a story, nobody can tell its last passage or open threads" with scenarios {
  set_time_limit(5m)
  two_worlds.run(play, worlds => {
    (id, ann, bo) = (started(6), joined("ann"), joined("bo"))
    bo.send(Server.turns.claim_story(id))
    bo.send(Server.turns.hand_back(id, 1))
    add_passage(bo, id, "One.")
    _ = worlds.secretly_either(
      owner: ann,
      outsiders: [bo, signed_in("admin")],
      () => ann.post_call(ready_to_write(ann, id, "The butler did it.", opens: "A key")),
      () => ann.post_call(
        ready_to_write(ann, id, "It was the cook, in the end.", opens: "A ladle")
      ),
    )
  })
}

test "an earlier author who holds the story again can't tell what they missed" with scenarios {
  set_time_limit(5m)

  // If Ann's thread is still open, Bo may see its name, but not the passage that opened it.
  is_resolved = each(false, true)
  other_thread = if is_resolved { "A ladle" } else { "A key" }
  two_worlds.run(play, worlds => {
    (id, ann, bo, cy) = (started(8), joined("ann"), joined("bo"), joined("cy"))
    add_passage(bo, id, "One.", opens: "A dog")
    _ = worlds.secretly_either(
      owner: ann,
      outsiders: [bo],
      () => ann.post_call(ready_to_write(ann, id, "The butler did it.", opens: "A key")),
      () => ann.post_call(ready_to_write(ann, id, "It was the cook.", opens: other_thread)),
    )
    add_passage(cy, id, "Three.", resolves: if is_resolved { 2 } else { none })
    bo.send(Server.turns.claim_story(id))
    if is_resolved {
      again = Server.turns.write(id, 4, turns.Submission { text: "Four.", resolves: 2 })
      expect bo.send(again) fails e and e.code == "thread_not_open"
    }
  })
}

type Loss = taken_over | freed | handed_back

test "a writer who has lost their hold can no longer tell what was on their desk" with scenarios {
  set_time_limit(5m)
  loss = each(Loss.taken_over, :freed, :handed_back)

  // If nobody holds the story, Bo may claim it again, and is then meant to see the desk.
  fair_moves: List<Str> = if loss is :taken_over { [] } else { ["POST /_calls/turns/claim_story"] }
  two_worlds.run(play, except: fair_moves, worlds => {
    (id, ann, bo, admin) = (started(6), joined("ann"), joined("bo"), signed_in("admin"))
    _ = worlds.secretly_either(
      owner: ann,
      outsiders: [bo],
      () => ann.post_call(ready_to_write(ann, id, "The butler did it.", opens: "A key")),
      () => ann.post_call(ready_to_write(ann, id, "It was the cook.", opens: "A ladle")),
    )

    // Bo doesn't look at the desk while it's his.
    bo.send(Server.turns.claim_story(id))
    match loss {
      :taken_over => {
        wait(61m)
        admin.send(Server.turns.claim_story(id))
      }
      :freed => admin.send(Server.moderation.free(seen_by(admin)))
      :handed_back => bo.send(Server.turns.hand_back(id, 2))
    }

    late = Server.turns.write(id, 2, turns.Submission { text: "Two.", resolves: 1 })
    expect bo.send(late) fails e and e.code == "not_holder"
    expect bo.send(Server.turns.hand_back(id, 2)) fails e and e.code == "not_holder"
  })
}

test "only its authors can tell what a finished tale says" with scenarios {
  set_time_limit(5m)
  two_worlds.run(play, worlds => {
    (id, ann, bo, cy) = (started(2), joined("ann"), joined("bo"), joined("cy"))
    cy.send(Server.turns.claim_story(id))
    cy.send(Server.turns.hand_back(id, 1))
    add_passage(ann, id, "One.")
    admin = signed_in("admin")
    _ = worlds.secretly_either(
      owner: ann,
      outsiders: [cy, admin],
      () => bo.post_call(ready_to_write(bo, id, "The butler did it.")),
      () => bo.post_call(ready_to_write(bo, id, "It was the cook, in the end.")),
    )
    deleting = Server.moderation.delete(seen_by(admin))
    for outsider in [cy, admin] {
      expect outsider.send(deleting) fails e and e.kind is :forbidden
    }
  })
}

test "neither a passage's author, though an admin, nor another writer can tell that it's reported"
    with scenarios {
  set_time_limit(5m)
  two_worlds.run(play, worlds => {
    (id, ann, cy, admin) = (started(3), joined("ann"), joined("cy"), signed_in("admin"))
    add_passage(ann, id, "One.")
    add_passage(admin, id, "Cheap pills!")
    finishing = ready_to_write(cy, id, "Three.")
    _ = worlds.secretly(
      owner: cy,
      outsiders: [copy ann, copy admin],
      () => cy.post_call(Server.reports.report(id, 2, :spam)),
    )
    for outsider in [copy ann, copy admin] {
      _ = outsider.send(Server.stories.lobby())
      _ = outsider.send(Server.stories.progress(id))
    }

    guess = CaseKey { story_id: id, number: 2, case_id: "a guess" }
    expect admin.send(Server.judging.show_words(guess)) fails _
    expect admin.send(Server.judging.dismiss(guess)) fails _
    expect admin.send(Server.judging.strike(guess)) fails _
    cy.send(finishing)
    send_report(ann, id, 2)
  })
}

test "a moderator can't tell what a passage says unless they themselves were shown that one"
    with scenarios {
  set_time_limit(5m)
  two_worlds.run(play, except: ["POST /_calls/judging/show_words"], worlds => {
    (id, Cast { admin, ann, bo, cy, .. }, mo) = (started(6), Cast(), moderator("mo"))
    _ = worlds.secretly_either(
      owner: ann,
      outsiders: [copy mo],
      () => ann.post_call(ready_to_write(ann, id, "The butler did it.", opens: "A key")),
      () => ann.post_call(ready_to_write(ann, id, "It was the cook.", opens: "A ladle")),
    )
    add_passage(bo, id, "Two.")
    cy.send(Server.turns.claim_story(id))
    for number in [1, 2] { send_report(cy, id, number) }
    cases = mo.send(Server.judging.list())
    admin.send(Server.judging.show_words(cases[0].key))
    mo.send(Server.judging.show_words(cases[1].key))
  })
}

test "neither a tale's authors nor a moderator who was shown it can tell what a struck passage said"
    with scenarios {
  set_time_limit(5m)
  two_worlds.run(play, worlds => {
    (id, ann, eve, admin) = (started(2), joined("ann"), joined("eve"), signed_in("admin"))
    signing_in = Server.account.sign_in("eve@example.com", "a-password")
    eve_later = scenarios.as_user("eve-later").with_login(anonymous().post_call(signing_in))
    _ = worlds.secretly_either(
      owner: eve,
      outsiders: [copy ann, copy admin, eve_later],
      () => eve.post_call(ready_to_write(eve, id, "Cheap pills!", opens: "Buy pills")),
      () => eve.post_call(ready_to_write(eve, id, "Fine watches!", opens: "Buy watches")),
    )

    // None of the outsiders looks while they may.
    _ = eve.send(Server.stories.progress(id))
    ann.send(Server.turns.claim_story(id))
    ann.send(Server.turns.write(id, 2, turns.Submission { text: "Two.", resolves: 1 }))
    send_report(ann, id, 1)
    admin.send(Server.judging.show_words(first_case(admin)))
    admin.send(Server.judging.strike(first_case(admin)))
    _ = admin.send(Server.judging.words(id, 1))
  })
}

test "a search for a right guess at hidden words is answered like one for a wrong guess"
    with scenarios {
  set_time_limit(5m)
  two_worlds.run(play, worlds => {
    (id, ann, bo, cy) = (started(6), joined("ann"), joined("bo"), joined("cy"))
    _ = worlds.secretly_either(
      owner: ann,
      outsiders: [copy bo, copy cy],
      () => ann.post_call(ready_to_write(ann, id, "The butler had the key.", opens: "A glove")),
      () => ann.post_call(ready_to_write(ann, id, "It was the cook.", opens: "A ladle")),
    )

    // Bo doesn't look at the desk while it's his.
    bo.send(Server.turns.claim_story(id))
    bo.send(Server.turns.write(id, 2, turns.Submission { text: "Ask the cook.", resolves: 1 }))
    cy.send(Server.turns.claim_story(id))

    // The title has "key" and Bo's passage has "cook", so a leak could also change what's shown.
    for outsider in [copy bo, copy cy] {
      for guess in ["butler", "glove", "key", "cook"] {
        _ = outsider.send(Server.search.find(guess))
      }
    }
  })
}

test "no author gets a struck passage's words or thread, or may applaud or report it" {
  var db = State {}, told = new_story(2)
  take_turn(edit told, "eve", opens: true)
  take_turn(edit told, "ann", resolves: 1)
  told.strike(1)
  db.stories.put("key", told)
  db.passages.put(("key", 1), Private("eve", Passage { text: "Cheap pills!", thread: "Buy pills" }))
  db.passages.put(("key", 2), Private("ann", Passage { text: "Two.", thread: none }))

  user = fake_user(each("ann", "eve"))
  tale = tales.read(user, db, "key")
  expect tale.passages.map(passage => passage.text) == [none, "Two."]
  expect tale.threads.is_empty() and tale.cover.opening is none
  expect thread_text(db, user, "key", 1) is none
  expect not may_applaud(user, told, 1) and not may_report(user, told, 1)
}

// List what a lower role may use after `except`, so that a route that's added later is refused too.
const only_for_admins = """
  /_calls/people/* except /_calls/people/list /_calls/people/invite /_calls/people/withdraw
  /_calls/people/set_disabled
  """

// This is called for each of two users, on one server. If the test can't make an export work, it
// prints a line to add here, and a release waits for that.
fn set_up_users(name: Str) -> Customer {
  (user, signed_out, admin) = (joined(name), joined("old-{name}"), signed_in("admin"))
  expect signed_out.post("/_calls/sign_out", "").status() == 204
  (clerk, (leaver, leaver_id)) = (moderator("clerk-{name}"), invited("left-{name}", :moderator))
  _ = clerk.send(Server.moderation.start("A Mistake", 2))
  clerk.send(Server.moderation.free(seen_by(clerk)))
  clerk.send(Server.moderation.delete(seen_by(clerk)))

  stranded = clerk.send(Server.moderation.start("The Long Wait", 8))
  shut_out(stranded, user, admin, clerk)
  clerk.send(Server.moderation.let_back_in(stranded, id_of(clerk, name)))
  clerk.send(Server.moderation.delete(seen_by(clerk)))

  tale = clerk.send(Server.moderation.start("The Nest", 2))
  add_passage(user, tale, "A {name} built a nest.")
  add_passage(clerk, tale, "The {name} slept in it.")
  user.send(Server.tales.mark_opened(tale))
  user.send(Server.tales.set_applause(tale, 2, true))
  user.send(Server.reports.report(tale, 2, :spam))
  admin.send(Server.judging.show_words(first_case(admin)))
  _ = admin.send(Server.judging.words(tale, 2))
  admin.send(Server.judging.dismiss(first_case(admin)))

  spoiled = clerk.send(Server.moderation.start("The Egg", 4))
  add_passage(clerk, spoiled, "Cheap pills!")
  user.send(Server.turns.claim_story(spoiled))
  user.send(Server.reports.report(spoiled, 1, :spam))
  admin.send(Server.judging.strike(first_case(admin)))

  id = clerk.send(Server.moderation.start("The Key", 4))
  user.send(Server.turns.claim_story(id))
  user.send(Server.turns.hand_back(id, 1))
  add_passage(user, id, "There was a {name}.", opens: "The {name}'s nest")
  add_passage(clerk, id, "The {name} flew away.")
  user.send(Server.turns.claim_story(id))
  _ = user.send(Server.search.find("There was a"))
  Customer {
    people: [user],
    staff: [copy admin, copy clerk],  // They may see every user's data.
    staff_only: ["/_calls/people/*", "/_calls/moderation/*", "/_calls/judging/*"],
    refused: [(signed_out, "/_calls/account/my_name"), (clerk, only_for_admins)],
    leavers: [(leaver, admin.new_call(Server.people.set_disabled(leaver_id, true)))],
  }
}
