// The first scenes call the server directly, as anyone could. The rest use the page.
import tasks
import test_tabs { BrowserTab, css }
import server/scenarios { TestClient, anonymous, kill, start, wait }
import ./main { play }
import ./moderation
import ./stories
import ./helpers/accounts { joined, signed_in }
import ./helpers/moves { add_passage, desk_of, ready_to_write, seen_by, standing, started }

with scenarios

fn holder_seen_by(writer: TestClient) -> Text? {
  writer.send(Server.stories.lobby())[0].holder?.name
}

test "of four writers who claim a story at once, one gets it" {
  play(() => {
    (id, writers) = (started(4), ["ann", "bo", "cy", "di"].map(name => joined(name)))
    simulate(only: [], () => {
      replies =
        tasks.map_index(writers.size, i => writers[i].post_call(Server.turns.claim_story(id)))
      expect replies.count(reply => reply.status() == 200) == 1
      expect replies.count(reply => reply.contains("Another writer has just claimed")) == 3
    })
  })
}

test "a writer holds one story at a time" {
  play(() => {
    (first, second, ann) = (started(4), started(4), joined("ann"))
    ann.send(Server.turns.claim_story(first))
    expect ann.send(Server.turns.claim_story(second)) fails e and e.code == "holds_another"
    ann.send(Server.turns.hand_back(first, 1))
    ann.send(Server.turns.claim_story(second))
  })
}

test "a writer who claims two stories at once gets one" {
  play(() => {
    (ids, ann) = ([started(4), started(4)], joined("ann"))
    simulate(only: [], () => {
      replies = tasks.map_index(ids.size, i => ann.post_call(Server.turns.claim_story(ids[i])))
      expect replies.count(reply => reply.status() == 200) == 1
      expect replies.count(reply => reply.contains("You can hold one story at a time.")) == 1
    })
  })
}

test "a hold lasts through a restart, and can be taken over once its time is up" {
  play(() => {
    (id, ann, bo) = (started(4), joined("ann"), joined("bo"))
    ann.send(Server.turns.claim_story(id))
    kill()
    start([])
    wait(59m)
    expect bo.send(Server.turns.claim_story(id)) fails e and e.code == "held"
    wait(2m)
    bo.send(Server.turns.claim_story(id))
    expect ann.send(Server.turns.hand_back(id, 1)) fails e and e.code == "not_holder"
    expect holder_seen_by(ann) == "bo"
  })
}

test "a writer can't get more time by claiming a passage again" {
  play(() => {
    (id, ann, bo, admin) = (started(4), joined("ann"), joined("bo"), signed_in("admin"))
    ann.send(Server.turns.claim_story(id))
    wait(59m)
    is_freed = each(false, true)
    if is_freed {
      admin.send(Server.moderation.free(seen_by(admin)))
    } else {
      ann.send(Server.turns.hand_back(id, 1))
    }

    ann.send(Server.turns.claim_story(id))
    wait(2m)
    bo.send(Server.turns.claim_story(id))
    expect holder_seen_by(ann) == "bo"
  })
}

test "a visitor can't see or claim a story" {
  play(() => {
    id = started(4)
    expect anonymous().send(Server.stories.lobby()) fails e and e.kind is :signed_out
    expect anonymous().send(Server.turns.claim_story(id)) fails e and e.kind is :signed_out
  })
}

test "the holder gets the last passage and the open threads, and nobody else gets a desk" {
  play(() => {
    (id, ann, bo, cy) = (started(8), joined("ann"), joined("bo"), joined("cy"))
    add_passage(ann, id, "One.", opens: "The key")
    add_passage(bo, id, "Two.", opens: "The dog")
    add_passage(ann, id, "Three.", opens: "The boat", resolves: 2)
    cy.send(Server.turns.claim_story(id))
    ids = desk_of(cy, id).threads.map(thread => thread.id)
    expect ids[0] != ids[1]
    expect desk_of(cy, id) == Desk {
      number: 4,
      last_passage: "Three.",
      last_mark: :reportable,
      threads: [
        OpenThread { id: ids[0], opened_in: 1, text: "The key", mark: :reportable },
        OpenThread { id: ids[1], opened_in: 3, text: "The boat", mark: :reportable },
      ],
      room: Room { open_threads: 2, passages_left: 5 },
      is_last_chance: false,
    }

    for other in [ann, bo, signed_in("admin")] { expect other.send(Server.turns.desk(id)) is none }
  })
}

test "nobody can follow a story by claiming each passage and handing it back" {
  play(() => {
    (id, ann, bo, admin) = (started(8), joined("ann"), joined("bo"), signed_in("admin"))
    for index, author in [copy ann, bo] {
      add_passage(author, id, "Secret.")
      admin.send(Server.turns.claim_story(id))
      admin.send(Server.turns.hand_back(id, index + 2))
    }

    add_passage(ann, id, "Three.")
    expect admin.send(Server.turns.claim_story(id)) fails e and e.code == "seen_too_much"
    expect admin.send(Server.turns.desk(id)) is none
  })
}

test "only the holder can write, and never twice in a row" {
  play(() => {
    (id, ann, bo) = (started(4), joined("ann"), joined("bo"))
    writing = ready_to_write(ann, id, "One.")
    expect bo.send(writing) fails e and e.code == "not_holder"
    ann.send(writing)
    expect ann.send(Server.turns.write(id, 2, Submission { text: "Two." })) fails e
      and e.code == "not_holder"

    // Bo's claim doesn't count as a passage between Ann's.
    bo.send(Server.turns.claim_story(id))
    bo.send(Server.turns.hand_back(id, 2))
    expect ann.send(Server.turns.claim_story(id)) fails e and e.code == "wrote_last"
  })
}

test "a call from an earlier turn can't spend a later one" {
  play(() => {
    (id, ann, bo) = (started(4), joined("ann"), joined("bo"))
    first = ready_to_write(ann, id, "One.")
    ann.send(first)
    add_passage(bo, id, "Two.")
    ann.send(Server.turns.claim_story(id))
    expect ann.send(first) fails e and e.code == "not_holder"
    expect ann.send(Server.turns.hand_back(id, 1)) fails e and e.code == "not_holder"
    expect desk_of(ann, id).number == 3
  })
}

test "the server holds a writer to the threads, and a refusal leaves them the story" {
  play(() => {
    (id, ann, bo) = (started(4), joined("ann"), joined("bo"))
    add_passage(ann, id, "One.", opens: "The key")
    add_passage(bo, id, "Two.", opens: "The dog")
    expect add_passage(ann, id, "Three.", resolves: 2) fails e and e.code == "must_resolve_oldest"
    greedy = Submission { text: "Three.", opens: "The boat", resolves: 1 }
    expect ann.send(Server.turns.write(id, 3, greedy)) fails e and e.code == "no_room_for_thread"
    ann.send(Server.turns.write(id, 3, Submission { text: "Three.", resolves: 1 }))
  })
}

test "a thread's id has to go with its number, and a draft's pick resolves nothing" {
  play(() => {
    (id, ann, cy) = (started(6), joined("ann"), joined("cy"))
    add_passage(ann, id, "One.", opens: "The key")
    add_passage(joined("bo"), id, "Two.", opens: "The dog")
    cy.send(Server.turns.claim_story(id))
    dog_id = desk_of(cy, id).threads[1].id
    for resolves in [some(1), none] {
      mismatched = Submission { text: "Three.", resolves, resolves_id: dog_id }
      expect cy.send(Server.turns.write(id, 3, mismatched)) fails e
        and e.message == "That thread isn't open."
    }

    cy.send(Server.turns.write(id, 3, Submission { text: "Three.", picked_id: dog_id }))
    ann.send(Server.turns.claim_story(id))
    expect desk_of(ann, id).threads.map(thread => thread.text) == ["The key", "The dog"]
  })
}

test "if a late writer finishes just as another takes over, they don't both get that passage" {
  play(() => {
    (id, ann, bo) = (started(4), joined("ann"), joined("bo"))
    writing = ready_to_write(ann, id, "One.")
    wait(2h)
    simulate(only: [], () => {
      replies = tasks.map_index(2, i => if i == 0 {
        ann.post_call(writing)
      } else {
        bo.post_call(Server.turns.claim_story(id))
      })

      Desk { number, last_passage, .. } = desk_of(bo, id)
      if replies[0].status() == 200 {
        expect number == 2 and last_passage == "One."
      } else {
        expect number == 1 and replies[0].contains("You no longer hold this story.")
      }
    })
  })
}

test "a passage is saved once, even if the server crashes or its disk fails" {
  play(() => {
    (id, ann, bo) = (started(4), joined("ann"), joined("bo"))
    writing = ready_to_write(ann, id, "One.", opens: "The key")
    same_call = ann.with_header("idempotency-key", "first-passage")
    _ = simulate(() => same_call.post_call(writing))
    same_call.send(writing)
    bo.send(Server.turns.claim_story(id))
    Desk { number, last_passage, threads, .. } = desk_of(bo, id)
    expect number == 2 and last_passage == "One." and threads.size == 1
  })
}

// ## At the writing desk

// Claims a story, and opens its screen.
fn at_desk(writer: TestClient, id: Str) -> BrowserTab {
  writer.send(Server.turns.claim_story(id))
  writer.open_tab("/stories/{id}")
}

test "a writer follows on from the last passage, and chooses a thread" with test_tabs {
  play(() => {
    (id, ann, bo) = (started(8), joined("ann"), joined("bo"))
    first = at_desk(ann, id)
    first.type("Your passage", "One café.")
    first.type("Open a thread", "The key")
    first.press_in("Open a thread", "enter")
    expect first.is_visible("9 of 2,000 characters")
    first.click("Pass it on")
    expect first.is_visible("You wrote the last passage, so it's someone else's turn.")
    expect first.is_visible("Your passage is in.")
    add_passage(bo, id, "Two.", opens: "The dog")

    tab = at_desk(joined("cy"), id)
    expect tab.texts(css(".last-passage p")) == ["Where bo left off", "Two."]
    expect not tab.screen().contains("One café.")
    expect tab.texts(css(".thread strong")) == ["The key", "The dog"]
    tab.type("Your passage", "Three.")
    expect not tab.is_checked("The key") and not tab.is_checked("The dog")
    tab.click("The dog")
    tab.press_in("The dog", "enter")
    changes_mind = each(false, true)
    if changes_mind { tab.click("Not this time") }
    expect tab.is_checked("The dog") != changes_mind
    tab.click("Pass it on")

    expected: List<Text> = if changes_mind { ["The key", "The dog"] } else { ["The key"] }
    expect at_desk(bo, id).texts(css(".thread strong")) == expected
  })
}

const enter_keys: List<Text> = ["enter", "shift+enter", "ctrl+enter", "alt+enter", "meta+enter"]

test "Enter in a thread's field sends nothing, whatever is held with it" with test_tabs {
  play(() => {
    (id, bo) = (started(6), joined("bo"))
    add_passage(joined("ann"), id, "One.", opens: "The key")
    tab = at_desk(bo, id)
    tab.type("Your passage", "She opened the door and")
    tab.type("Open a thread", "Who knock")
    for key in enter_keys {
      tab.press_in("Open a thread", key)
      expect standing(bo, id) == (1, 1, some("bo"))
    }

    tab.click("The key")
    for key in enter_keys {
      tab.press_in("The key", key)
      expect standing(bo, id) == (1, 1, some("bo"))
    }

    expect tab.value("Your passage") == "She opened the door and"
    expect tab.value("Open a thread") == "Who knock" and tab.is_checked("The key")
    tab.press_in("Pass it on", "enter")
    expect standing(bo, id).0 == 2
  })
}

test "Shift+Enter on the compulsory thread doesn't finish the tale" with test_tabs {
  play(() => {
    (id, bo) = (started(2), joined("bo"))
    add_passage(joined("ann"), id, "One.", opens: "The key")
    tab = at_desk(bo, id)
    tab.type("Your ending", "She opened the door and")
    tab.press_in("The key", "shift+enter")
    expect standing(bo, id) == (1, 1, some("bo"))
    tab.press_in("Finish the tale", "space")
    expect standing(bo, id).0 == 2
  })
}

// This reaches each control by Tab, so it also tries any that's added later.
test "no key on any of the desk's other controls sends the passage" with test_tabs {
  set_time_limit(2m)
  play(() => {
    (id, bo) = (started(each(2, 6)), joined("bo"))
    add_passage(joined("ann"), id, "One.", opens: "The key")
    tab = at_desk(bo, id)
    tab.type(css("textarea"), "She opened the door and")
    tab.focus("Report the last passage")
    while not tab.is_focused(css(".desk .primary")) {
      for key in enter_keys + ["ctrl+shift+enter", "space", "shift+space"] {
        tab.press(key)
        tab.press("escape")  // The key may have opened a menu.
        expect standing(bo, id) == (1, 1, some("bo"))
      }

      tab.press("tab")
    }

    // A browser may submit a form by itself, as at a phone's Go key.
    tab.fire_event(css(".desk"), "submit")
    expect standing(bo, id) == (1, 1, some("bo"))
    tab.press("enter")
    expect standing(bo, id).0 == 2
  })
}

test "Enter in a thread's field doesn't ask for the passage, or cost the draft" with test_tabs {
  play(() => {
    tab = at_desk(joined("ann"), started(4))
    tab.type("Open a thread", "Who knocked?")
    tab.press("enter")
    expect tab.is_focused("Open a thread") and tab.count(css(".field-error")) == 0
    expect tab.browser_messages().is_empty()
    tab.type("Your passage", "One.")
    tab.press_in("Open a thread", "enter")
    tab.reload()
    expect tab.value("Your passage") == "One." and tab.value("Open a thread") == "Who knocked?"
    tab.type("Your passage", "")
    tab.click("Pass it on")
    expect tab.texts(css(".field-error")) == ["Write a passage of up to 2,000 characters."]
  })
}

test "Enter and Shift+Enter in the passage start a new line" with test_tabs {
  play(() => {
    tab = at_desk(joined("ann"), started(4))
    tab.type("Your passage", "One.")
    for key in ["enter", "x", "shift+enter", "y"] { tab.press(key) }
    expect tab.value("Your passage") == "One.\nx\ny"
  })
}

test "near the end, the desk refuses a new thread, and then insists on the oldest" with test_tabs {
  play(() => {
    (id, ann, bo) = (started(5), joined("ann"), joined("bo"))
    add_passage(ann, id, "One.", opens: "The key")
    add_passage(bo, id, "Two.", opens: "The dog")
    third = at_desk(ann, id)
    expect third.is_visible("There's only room for a new thread if you resolve one too.")
    third.type("Your passage", "Three.")
    third.type("Open a thread", "The boat")
    third.click("Pass it on")
    expect third.is_visible("Too few passages remain to resolve another thread.")
    third.click("The key")
    third.click("Pass it on")

    fourth = at_desk(bo, id)
    expect fourth.is_checked("The dog") and fourth.is_disabled("The boat")
    expect not fourth.is_visible("Not this time") and not fourth.is_visible("Open a thread")
    fourth.type("Your passage", "Four.")
    fourth.click("Pass it on")
    expect at_desk(ann, id).texts(css(".thread strong")) == ["The boat"]
  })
}

test "a blank or overlong passage is explained, and what was typed stays" with test_tabs {
  play(() => {
    (tab, typed) = (at_desk(joined("ann"), started(4)), each(" ".repeat(3), "é".repeat(2_001)))
    tab.type("Your passage", typed)
    tab.click("Pass it on")
    expect tab.is_visible("Write a passage of up to 2,000 characters.")
    expect tab.value("Your passage") == typed
  })
}

test "an overlong thread is explained, and one of only spaces opens none" with test_tabs {
  play(() => {
    (id, overlong) = (started(6), "x".repeat(81))
    tab = at_desk(joined("ann"), id)
    tab.type("Your passage", "One.")
    tab.type("Open a thread", overlong)
    tab.click("Pass it on")
    expect tab.texts(css(".field-error")) == ["Name the thread in up to 80 characters."]
    expect tab.value("Your passage") == "One." and tab.value("Open a thread") == overlong
    tab.type("Open a thread", " ".repeat(3))
    tab.click("Pass it on")
    next = at_desk(joined("bo"), id)
    expect next.is_visible("One.") and next.is_visible("No thread is open.")
  })
}

test "words that show nothing or have a control character are refused, and the turn goes on"
    with test_tabs {
  play(() => {
    id = started(4)
    tab = at_desk(joined("ann"), id)
    (passage, thread, problem) = each(
      ("\u{200E}", "", "A passage needs at least one character that shows."),
      ("Mara climbed.", "\u{3164} \u{2800}", "A thread needs at least one character that shows."),
      ("a\u{0}b", "", "A passage can't have control characters, other than tabs and line breaks."),
      (
        "Mara climbed.",
        "a\tb",
        "A thread can't have tabs, line breaks or other control characters.",
      ),
    )
    tab.type("Your passage", passage)
    tab.type("Open a thread", thread)
    tab.click("Pass it on")
    expect tab.texts(css("label + .field-error")) == [problem]
    expect tab.is_focused(if thread == "" { "Your passage" } else { "Open a thread" })
    expect tab.value("Your passage") == passage and tab.value("Open a thread") == thread

    tab.type("Your passage", "Mara climbed.\nShe waited.")
    tab.type("Open a thread", "The key")
    tab.click("Pass it on")
    bo = joined("bo")
    bo.send(Server.turns.claim_story(id))
    expect desk_of(bo, id).last_passage == "Mara climbed.\nShe waited."
    expect desk_of(bo, id).threads
      is [OpenThread { opened_in: 1, text: "The key", mark: :reportable, .. }]
  })
}

test "a passage is added once, whatever the network does" with test_tabs {
  play(() => {
    tab = at_desk(joined("ann"), started(4))
    tab.type("Your passage", "One.")
    tab.set_network(each(:lost_request(1), :lost_reply(1), :repeat(5s)))
    tab.click("Pass it on")
    wait(45s)
    expect tab.texts(css(".legs .prose")) == ["One."]
    expect not tab.screen().contains("no longer hold")
  })
}

test "a writer's words outlast a reload, their time, and even the loss of the story"
    with test_tabs {
  play(() => {
    id = started(4)
    tab = at_desk(joined("ann"), id)
    tab.type("Your passage", "Hard-won words.")
    wait(20m + 30s)
    tab.reload()
    expect tab.value("Your passage") == "Hard-won words."
    expect tab.is_visible("It's yours for 40 more minutes.")
    wait(40m)
    expect tab.has_text(css("[role=timer]"), "Your time is up.")

    joined("bo").send(Server.turns.claim_story(id))
    wait(10s)
    expect tab.is_visible("bo is writing passage 1.") and tab.screen().contains("Hard-won words.")
  })
}

type Loss = handed_back | freed | taken_over | finished_by_another | deleted

test "however a writer loses a story, the lobby leads to their words until they discard them"
    with test_tabs {
  play(() => {
    (id, ann, bo, admin) = (started(2), joined("ann"), joined("bo"), signed_in("admin"))
    add_passage(admin, id, "One.", opens: "The key")
    ann.send(Server.turns.claim_story(id))
    wait(61m)
    tab = ann.open_tab("/stories/{id}")
    tab.type("Your ending", "Hard-won words.")
    tab.click("Stories")
    expect tab.count(css("#unsent")) == 0
    match each(Loss.handed_back, :freed, :taken_over, :finished_by_another, :deleted) {
      :handed_back => ann.send(Server.turns.hand_back(id, 2))
      :freed => admin.send(Server.moderation.free(seen_by(admin)))
      :taken_over => bo.send(Server.turns.claim_story(id))
      :finished_by_another => add_passage(bo, id, "Two.", resolves: 1)
      :deleted => admin.send(Server.moderation.delete(seen_by(admin)))
    }

    wait(10s)
    reloads = each(false, true)
    if reloads { tab.reload() }
    tab.click(css("#unsent a"))
    if reloads { tab.reload() }
    expect tab.is_visible("Hard-won words.")
    tab.click("Discard")
    tab.visit("/")
    expect tab.count(css("#unsent")) == 0
  })
}

test "the lobby has no reminder of words that were sent, or never typed" with test_tabs {
  play(() => {
    (id, ann) = (started(2), joined("ann"))
    add_passage(joined("bo"), id, "One.", opens: "The key")
    tab = at_desk(ann, id)
    if each(false, true) {
      tab.type("Your ending", "Two.")
      tab.click("Finish the tale")
    } else {
      if each(false, true) { tab.click("Finish the tale") }
      ann.send(Server.turns.hand_back(id, 2))
    }

    tab.click("Stories")
    expect tab.count(css("#unsent")) == 0
  })
}

test "a writer hands a story back, after being asked" with test_tabs {
  play(() => {
    tab = at_desk(joined("ann"), started(4))
    tab.click("Hand it back")
    tab.click("Yes, hand it back")
    expect tab.address() == "/" and tab.is_visible("Claim The Key")
  })
}

test "a writer who handed a story back can still write it, if nobody else wants to" with test_tabs {
  play(() => {
    (id, ann) = (started(4), joined("ann"))
    ann.send(Server.turns.claim_story(id))
    ann.send(Server.turns.hand_back(id, 1))
    tab = at_desk(ann, id)
    wait(2s)
    expect tab.has_text(css("[role=timer]"), "Your time is up.")
    tab.type("Your passage", "One.")
    tab.click("Pass it on")
    expect tab.texts(css(".legs .prose")) == ["One."]
  })
}
