import tasks
import test_tabs { css }
import server/scenarios { TestClient, anonymous, kill, wait }
import ./main { play }
import ./people
import ./turns
import ./helpers/accounts { id_of, joined, moderator, signed_in }
import ./helpers/cast { Cast }
import ./helpers/moves {
  add_passage, claim_and_hand_back, ready_to_write, seen_by, shut_out, started,
}

with scenarios

test "a writer or a visitor can't start a story" {
  play(() => {
    starting = Server.moderation.start("The Key", 4)
    expect joined("ann").send(starting) fails e and e.kind is :forbidden
    expect anonymous().send(starting) fails e and e.kind is :signed_out
  })
}

test "a moderator starts a story, once its title and length make sense" with test_tabs {
  play(() => {
    tab = signed_in("admin").open_tab("/")
    tab.click("Start a story")
    tab.type("Title", " ")
    tab.type("Passages", "41")
    tab.click("Start")
    expect tab.is_visible("Enter a title of up to 80 characters.")
    expect tab.is_visible("Choose from 2 to 40 passages.")

    tab.type("Title", "The Key")
    tab.type("Passages", "6")
    tab.type("Time for a turn", "brisk")
    tab.click("Start")
    expect tab.texts(css(".story-card h3")) == ["The Key"]
    expect tab.is_visible("0 of 6 passages") and tab.is_visible("15 minutes a turn")
  })
}

test "a title has to show and be one line, but may have an emoji's joiners" with test_tabs {
  play(() => {
    admin = signed_in("admin")
    tab = admin.open_tab("/")
    tab.click("Start a story")
    unseen = "A title needs at least one character that shows."
    control = "A title can't have tabs, line breaks or other control characters."
    for (title, problem) in [
      ("\u{AD}", unseen),
      ("a\u{0}b", control),
      ("\u{3164}", unseen),
      ("\u{2800}", unseen),
    ] {
      tab.type("Title", title)
      tab.click("Start")
      expect tab.texts(css("label + .field-error")) == [problem] and tab.value("Title") == title
    }

    family = "\u{1F469}\u{200D}\u{1F469}\u{200D}\u{1F467}"
    tab.type("Title", family)
    tab.click("Start")
    expect admin.send(Server.stories.lobby()).map(story => story.title) == [family]
  })
}

test "a writer can't list, free or delete stories" {
  play(() => {
    _ = started(4)
    (ann, seen) = (joined("ann"), seen_by(signed_in("admin")))
    expect ann.send(Server.moderation.list()) fails e and e.kind is :forbidden
    expect ann.send(Server.moderation.free(seen)) fails e and e.kind is :forbidden
    expect ann.send(Server.moderation.delete(seen)) fails e and e.kind is :forbidden
  })
}

test "a moderator whose screen is behind can't take a story from its new holder" {
  play(() => {
    (id, admin, ann) = (started(4), signed_in("admin"), joined("ann"))
    ann.send(Server.turns.claim_story(id))
    seen = seen_by(admin)
    ann.send(Server.turns.hand_back(id, 1))
    joined("bo").send(Server.turns.claim_story(id))
    expect admin.send(Server.moderation.free(seen)) fails e and e.code == "changed_elsewhere"
    expect admin.send(Server.moderation.delete(seen)) fails e and e.code == "changed_elsewhere"
  })
}

test "the holder of a deleted story is told, keeps their words, and can claim another"
    with test_tabs {
  play(() => {
    (id, admin, bo) = (started(4), signed_in("admin"), joined("bo"))
    add_passage(joined("ann"), id, "One.")
    writing = ready_to_write(bo, id, "Two.")
    tab = bo.open_tab("/stories/{id}")
    tab.type("Your passage", "Hard-won words.")
    admin.send(Server.moderation.delete(seen_by(admin)))
    wait(10s)
    expect tab.screen().contains("may have deleted it") and tab.is_visible("Hard-won words.")
    expect bo.send(writing) fails e and e.message.contains("A moderator may have deleted it.")
    bo.send(Server.turns.claim_story(started(4)))
  })
}

test "a writer who was away when their story was deleted finds their words" with test_tabs {
  play(() => {
    (id, admin, bo) = (started(4), signed_in("admin"), joined("bo"))
    bo.send(Server.turns.claim_story(id))
    desk = bo.open_tab("/stories/{id}")
    desk.type("Your passage", "Hard-won words.")
    wait(5s)
    desk.close()
    admin.send(Server.moderation.delete(seen_by(admin)))

    tab = bo.open_tab("/")
    tab.click(css("#unsent a"))
    expect tab.is_visible("Hard-won words.")
  })
}

test "a moderator sees where each story stands, frees one and deletes one" with test_tabs {
  play(() => {
    (mo, ann) = (moderator("mo"), joined("ann"))
    (held, done) = (started(12, "Held"), started(2, "Done"))
    add_passage(mo, held, "One.")
    add_passage(mo, done, "One.")
    add_passage(ann, done, "Two.")
    writing = ready_to_write(ann, held, "Two.")

    wait(19m + 45s)
    tab = mo.open_tab("/moderate")
    expect tab.texts(css("tbody a")) == ["Done", "Held"]
    expect tab.texts(css("tbody .written")) == ["2 of 2", "1 of 12"]
    expect tab.texts(css("tbody .status")) == ["Finished", "Being written"]
    expect tab.texts(css(".holder .pen-name")) == ["ann"]
    expect tab.texts(css("tbody small")) == ["Due in 40 minutes"]
    expect not tab.is_visible("Delete Done")
    expect mo.send(Server.moderation.delete(seen_by(mo))) fails e and e.kind is :forbidden

    tab.click("Free Held")
    tab.click("Free it")
    expect tab.texts(css("tbody .status")) == ["Finished", "Waiting"]
    expect ann.send(writing) fails e and e.code == "not_holder"
    tab.click("Delete Held")
    tab.click("Delete it")
    expect tab.texts(css("tbody a")) == ["Done"]
  })
}

test "a moderator can tell which of two Anns holds a story, and a writer can't" with test_tabs {
  play(() => {
    (id, ann, bo, cy) = (started(4), joined("ann"), joined("bo"), joined("cy"))
    _ = ann.send(Server.account.rename(calls.Edit.of("ann", "Ann")))
    _ = bo.send(Server.account.rename(calls.Edit.of("bo", "Ann")))
    add_passage(ann, id, "One.")
    tab = signed_in("admin").open_tab("/moderate")
    bo.send(Server.turns.claim_story(id))
    wait(10s)
    expect tab.texts(css("tbody .pen-name, tbody .address")) == ["Ann", "bo@example.com"]

    for reply in [
      cy.post_call(Server.stories.lobby()),
      cy.post_call(Server.stories.progress(id)),
      cy.post_call(Server.turns.claim_story(id)),
      cy.post_call(Server.moderation.list()),
    ] {
      expect not reply.contains("@example.com")
    }
  })
}

// ## Letting a writer back in

fn is_kept_out(writer: TestClient, id: Str) -> Bool {
  writer.post_call(Server.turns.claim_story(id)).contains("seen_too_much")
}

test "a writer who is let back in plays by the usual rules, even after a restart" {
  play(() => {
    cast = Cast()
    Cast { admin, ann, bo, .. } = cast
    (id, bo_id) = (cast.bo_shut_out(), id_of(admin, "bo"))
    admin.send(Server.people.set_disabled(id_of(admin, "cy"), true))
    expect is_kept_out(bo, id)
    admin.send(Server.moderation.let_back_in(id, bo_id))
    kill()
    scenarios.start([])

    writing = ready_to_write(bo, id, "Six.")
    wait(59m)
    expect admin.send(Server.turns.claim_story(id)) fails e and e.code == "held"
    bo.send(writing)
    expect bo.send(Server.stories.progress(id)).legs.filter_map(leg => leg.text)
      == ["Three.", "Six."]
    expect bo.send(Server.turns.claim_story(id)) fails e and e.code == "wrote_last"

    // A turn isn't missed until someone else has written it.
    add_passage(ann, id, "Seven.")
    claim_and_hand_back(bo, id)
    bo.send(Server.turns.claim_story(id))
    admin.send(Server.turns.claim_story(id))
  })
}

test "one more missed turn shuts a writer out again, and they can be let back in again" {
  play(() => {
    cast = Cast()
    Cast { admin, bo, cy, .. } = cast
    (id, bo_id) = (cast.bo_shut_out(), id_of(admin, "bo"))
    for author in [joined("di"), cy] {
      admin.send(Server.moderation.let_back_in(id, bo_id))
      claim_and_hand_back(bo, id)
      add_passage(author, id, "More.")
      expect is_kept_out(bo, id)
    }
  })
}

test "two moderators who let a writer back in at once give one more chance" {
  play(() => {
    // A race is tried in more orders if its scene is short, so this has no Cast.
    (id, admin, mo) = (started(8), signed_in("admin"), moderator("mo"))
    (bo, cy) = (joined("bo"), joined("cy"))
    shut_out(id, bo, mo, cy)
    letting_in = Server.moderation.let_back_in(id, id_of(admin, "bo"))
    moderators = [admin, mo]
    simulate(only: [], () => {
      replies = tasks.map_index(2, i => moderators[i].post_call(letting_in))
      expect replies.count(reply => reply.status() == 200) == 1
      expect replies.count(reply => reply.contains("not_shut_out")) == 1
    })

    claim_and_hand_back(bo, id)
    add_passage(cy, id, "Six.")
    expect is_kept_out(bo, id)
  })
}

test "nobody is let back in who isn't shut out, or to a finished or deleted story" {
  play(() => {
    cast = Cast()
    Cast { admin, ann, bo, cy, .. } = cast
    (id, bo_id) = (cast.bo_shut_out(), id_of(admin, "bo"))
    for other_id in [id_of(admin, "ann"), "nobody"] {
      expect admin.send(Server.moderation.let_back_in(id, other_id)) fails e
        and e.code == "not_shut_out"
    }

    other = started(8, "Other")
    shut_out(other, bo, ann, cy)
    admin.send(Server.moderation.let_back_in(other, bo_id))
    expect is_kept_out(bo, id)
    admin.send(Server.moderation.delete(seen_by(admin)))
    expect admin.send(Server.moderation.let_back_in(other, bo_id)) fails e and e.kind is :not_found

    for author in [copy cy, ann, cy] { add_passage(author, id, "More.") }
    expect admin.send(Server.moderation.let_back_in(id, bo_id)) fails e and e.code == "finished"
    expect scenarios.stored_rows("forgiven").is_empty()
  })
}

test "only another moderator lets an admin back in" {
  play(() => {
    (id, admin, ann, mo) = (started(8), signed_in("admin"), joined("ann"), moderator("mo"))
    shut_out(id, admin, ann, mo)
    letting_in = Server.moderation.let_back_in(id, id_of(admin, "admin"))
    expect admin.send(letting_in) fails e and e.kind is :forbidden
    expect ann.send(letting_in) fails e and e.kind is :forbidden
    expect is_kept_out(admin, id)
    mo.send(letting_in)
    admin.send(Server.turns.claim_story(id))
  })
}

test "of two moderators who see that Bo is shut out, only the first lets him back in"
    with test_tabs {
  play(() => {
    cast = Cast()
    Cast { admin, ann, bo, cy, .. } = cast
    id = cast.bo_shut_out()
    (first, second) = (admin.open_tab("/moderate"), moderator("mo").open_tab("/moderate"))
    button = "Let back in: bo@example.com, to The Key"
    expect first.texts(css(".shut-out span")) == ["bo", "bo@example.com"]
    first.click(button)
    expect first.is_visible("Let bo@example.com (bo) back in?")
    first.click("Cancel")
    expect is_kept_out(bo, id)

    for tab in [copy first, copy second] { tab.click(button) }
    second.set_network(:late_request(2s))
    second.click("Let them back in")
    first.click("Let them back in")
    wait(5s)
    expect second.screen().contains("That writer isn't shut out.")
    expect first.count(css(".shut-out")) == 0 and second.count(css(".shut-out")) == 0

    claim_and_hand_back(bo, id)
    add_passage(joined("di"), id, "Six.")
    wait(10s)
    expect is_kept_out(bo, id) and first.is_visible(button)

    for author in [ann, cy] { add_passage(author, id, "More.") }
    wait(10s)
    expect first.count(css(".shut-out")) == 0
  })
}

test "a shut-out admin has no button for herself, and letting in another leaves her out"
    with test_tabs {
  play(() => {
    cast = Cast()
    Cast { admin, ann, cy, .. } = cast
    id = cast.bo_shut_out()
    for author in [cy, ann] {
      claim_and_hand_back(admin, id)
      add_passage(author, id, "More.")
    }

    _ = started(4, "Other")
    tab = admin.open_tab("/moderate")
    expect tab.texts(css(".shut-out span"))
      == ["Admin", "admin@example.com", "bo", "bo@example.com"]
    expect tab.texts(css(".shut-out button")) == ["Let back in"]
    tab.click("Let back in: bo@example.com, to The Key")
    tab.click("Let them back in")
    expect tab.texts(css(".shut-out span")) == ["Admin", "admin@example.com"]
    expect is_kept_out(admin, id)
  })
}
