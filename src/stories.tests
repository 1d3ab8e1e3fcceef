// What the lobby and a story's own screen show.
import test_tabs { css, open_tab }
import server/scenarios { becomes_true, wait }
import ./main { play }
import ./moderation
import ./people
import ./turns
import ./helpers/accounts { id_of, join_by_form, joined, signed_in }
import ./helpers/moves { add_passage, seen_by, started }

with scenarios, test_tabs

test "the lobby sorts stories by what the writer can do, longest wait first" {
  play(() => {
    (ann, bo) = (joined("ann"), joined("bo"))
    (passed_on, written, held) =
      (started(6, "Passed on"), started(3, "Written"), started(4, "Held"))
    _ = started(5, "Blank")
    add_passage(ann, passed_on, "One.", opens: "The key")
    add_passage(bo, passed_on, "Two.")
    add_passage(ann, written, "One.")
    bo.send(Server.turns.claim_story(held))
    wait(5m)

    tab = ann.open_tab("/")
    expect tab.texts(css("nav a")) == ["Stories", "Your tales"]
    expect tab.texts(css("#waiting h3")) == ["Blank", "Passed on"]
    expect tab.texts(css("#waiting .facts span")) == [
      "0 of 5 passages", "0 open threads", "1 hour a turn",
      "2 of 6 passages", "1 open thread", "1 hour a turn",
    ]
    expect tab.count(css("#waiting .stitches span")) == 11 and tab.count(css("#waiting .sewn")) == 2
    expect tab.texts(css("#elsewhere h3")) == ["Held", "Written"]
    expect tab.count(css("#elsewhere button")) == 0 and not tab.is_visible("Start a story")
    expect tab.texts(css(".standing")) == [
      "A blank page, waiting for its first line.",
      "bo passed it on 5 minutes ago.",
      "bo is writing passage 1.",
      "You wrote the last passage, so it's someone else's turn.",
    ]

    tab.click("Claim Passed on")
    expect tab.address() == "/stories/{passed_on}"
    tab.click("Stories")
    expect tab.is_visible("Your turn · passage 3 of 6") and not tab.is_visible("Claim Blank")
  })
}

test "a holder is offered no second story, and keeps theirs until it's freed, even if disabled" {
  play(() => {
    (ann, bo, admin) = (joined("ann"), joined("bo"), signed_in("admin"))
    (_, one) = (started(4, "Two"), started(4, "One"))
    bo.send(Server.turns.claim_story(one))
    tab = bo.open_tab("/")
    expect tab.texts(css("#waiting h3")) == ["Two"] and tab.count(css("#waiting button")) == 0
    expect tab.has_text(css("#waiting"), "You can claim another once you've passed yours on.")
    tab.click("Two")
    expect tab.texts(css(".banner a")) == ["You hold another story"]

    admin.send(Server.people.set_disabled(id_of(admin, "bo"), true))
    expect ann.open_tab("/").texts(css("#elsewhere h3, #elsewhere .standing"))
      == ["One", "bo is writing passage 1."]
    expect ann.send(Server.turns.claim_story(one)) fails e and e.code == "held"
    admin.send(Server.moderation.free(seen_by(admin)))
    ann.send(Server.turns.claim_story(one))
  })
}

test "an open lobby gains a new story, and one whose holder runs out of time" {
  play(() => {
    tab = joined("ann").open_tab("/")
    expect tab.has_text(css("#waiting"), "No story needs you just now.")
    id = started(4)
    expect becomes_true(10s, () => tab.is_visible("Claim The Key"))

    joined("bo").send(Server.turns.claim_story(id))
    wait(59m)
    expect not tab.is_visible("Claim The Key")
    wait(2m)
    expect tab.is_visible("bo has run out of time, so it can be taken over.")
    expect tab.is_visible("Claim The Key")
  })
}

test "a story was passed on just now for a minute, and after that some minutes ago" {
  play(() => {
    (id, ann, bo) = (started(6), joined("ann"), joined("Bo"))
    tab = joined("cy").open_tab(each("/", "/stories/{id}"))
    add_passage(bo, id, "One.")
    expect becomes_true(10s, () => tab.is_visible("Bo passed it on just now."))

    var said = List<Text>()
    for _ in 0..130 {
      line = tab.texts(css(".standing")).join("")
      if said.last() != line { said.push(line) }
      wait(500ms)
    }

    expect said == ["Bo passed it on just now.", "Bo passed it on 1 minute ago."]
    wait(4m)
    expect tab.is_visible("Bo passed it on 5 minutes ago.")

    add_passage(ann, id, "Two.")
    expect becomes_true(10s, () => tab.is_visible("ann passed it on just now."))
    wait(65s)
    expect tab.is_visible("ann passed it on 1 minute ago.")
  })
}

test "of two writers who both see a story as waiting, the slower is told why they missed it" {
  play(() => {
    _ = started(4)
    (ann, bo) = (joined("ann").open_tab("/"), joined("bo").open_tab("/"))
    bo.set_network(:late_request(2s))
    bo.click("Claim The Key")
    ann.click("Claim The Key")
    expect becomes_true(10s, () => bo.is_visible("Another writer has just claimed this story."))
    expect bo.address() == "/"
  })
}

test "a writer is warned about missing turns, and after two is told why they can't claim" {
  play(() => {
    (id, ann, bo, cy) = (started(8), joined("ann"), joined("bo"), joined("cy"))
    add_passage(ann, id, "One.")
    for missed, author in [bo, ann] {
      cy.send(Server.turns.claim_story(id))
      desk = cy.open_tab("/stories/{id}")
      rule = "If you leave two of your turns in this story to other writers, you can't claim it again until a moderator lets you back in."
      expect desk.screen().contains("you can't claim it again") == (missed == 0)
      expect desk.is_visible(rule) == (missed == 0)
      warning = "Missing this turn would shut you out of this story"
      expect desk.has_text(css(".desk"), warning) == (missed == 1)
      desk.click("Hand it back")
      expect desk.has_text(css("dialog"), "Hand this story back?")
      expect desk.has_text(css("dialog"), warning) == (missed == 1)
      desk.close()
      wait(61m)
      add_passage(author, id, "More.")
    }

    tab = cy.open_tab("/")
    expect tab.texts(css("#elsewhere .standing"))
      == ["You've missed too many turns. A moderator can let you back in."]
    expect cy.send(Server.turns.claim_story(id)) fails e
      and e.message.contains("A moderator can let you back in.")
    expect not tab.is_visible("Claim The Key")
    cy.send(Server.turns.claim_story(started(4, "Another")))
  })
}

test "a story's screen names each author, and unfolds only the reader's own passages" {
  play(() => {
    (id, ann, bo) = (started(5), joined("ann"), joined("bo"))
    add_passage(ann, id, "One.")
    add_passage(bo, id, "Two.")
    add_passage(ann, id, "Three.")
    tab = bo.open_tab("/stories/{id}")
    expect tab.texts(css(".legs strong")) == ["1. ann", "2. bo", "3. ann"]
    expect tab.texts(css(".legs .prose")) == ["Folded away", "Two.", "Folded away"]

    bo.send(Server.turns.claim_story(id))
    watching = ann.open_tab("/stories/{id}")
    expect watching.is_visible("bo is following on from you.")
    expect watching.count(css(".sewn")) == 3 and watching.count(css(".sewn + .sewing")) == 1
  })
}

test "a visitor is told how the game goes, and sees the stories once they've joined" {
  play(() => {
    (_, tab) = (started(4), open_tab("/"))
    expect tab.is_visible("How it's played") and not tab.is_visible("The Key")
    join_by_form(tab, "ann")
    expect tab.is_visible("Claim The Key")
    tab.click("Sign out")
    expect tab.is_visible("Sign in") and not tab.is_visible("The Key")
  })
}
