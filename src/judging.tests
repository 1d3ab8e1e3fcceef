import tasks
import test_tabs { css }
import server/scenarios { TestClient, kill, start, wait }
import ./main { play }
import ./stories
import ./turns
import ./helpers/accounts { id_of, moderator }
import ./helpers/cast { Cast }
import ./helpers/moves { add_passage, first_case, seen_by, send_report, shut_out, started }

with scenarios

test "a dismissed passage can be reported by another writer, and a late decision leaves that open" {
  play(() => {
    (cast, mo) = (Cast(), moderator("mo"))
    id = cast.spam_in_tale()
    send_report(cast.ann, id, 1)
    dismissing = Server.judging.dismiss(first_case(mo))
    mo.send(dismissing)
    expect send_report(cast.ann, id, 1) fails e and e.code == "already_reported"
    send_report(cast.bo, id, 1)
    expect mo.send(dismissing) fails e and e.code == "no_open_report"
    expect mo.send(Server.judging.list())[0].reports.map(it => it.reporter.name) == ["bo"]
  })
}

test "a decision also closes a report that came in after the screen was drawn" {
  play(() => {
    (cast, mo) = (Cast(), moderator("mo"))
    id = cast.spam_in_tale()
    send_report(cast.ann, id, 1)
    key = first_case(mo)
    send_report(cast.bo, id, 1)
    mo.send(Server.judging.dismiss(key))
    expect mo.send(Server.judging.waiting()) == 0
  })
}

test "each reported passage is listed once, longest wait first, but not to its author"
    with test_tabs {
  play(() => {
    (cast, mo) = (Cast(), moderator("mo"))
    (tale, own) = (cast.spam_in_tale(), started(4, "Mo's"))
    id = cast.spam_at_end()
    tab = mo.open_tab("/moderate")
    expect tab.is_visible("No report is waiting.") and tab.count(css("nav .badge")) == 0

    add_passage(mo, own, "One.")
    cast.ann.send(Server.turns.claim_story(own))
    send_report(cast.ann, own, 1)
    send_report(cast.ann, tale, 3, :abuse)
    wait(5m)
    send_report(cast.cy, id, 3)
    send_report(cast.eve, tale, 3, :nonsense)
    send_report(cast.eve, tale, 2)
    wait(10s)
    expect tab.texts(css("nav .badge")) == ["3 waiting"]
    expect cast.admin.send(Server.judging.waiting()) == 4
    expect tab.texts(css(".subject a, .subject .detail"))
      == ["The Tale", "Passage 3", "The Key", "Passage 3", "The Tale", "Passage 2"]
    expect tab.texts(css(".author span"))
      == ["bo", "bo@example.com", "eve", "eve@example.com", "ann", "ann@example.com"]
    expect tab.texts(css(".reporters span")) == [
      "Abuse", "ann", "ann@example.com", "Nonsense", "eve", "eve@example.com",
      "Spam", "cy", "cy@example.com",
      "Spam", "eve", "eve@example.com",
    ]
    expect not mo.post_call(Server.judging.list()).contains("pills")

    tab.click("Dismiss: passage 3 of The Tale")
    expect tab.texts(css(".subject a")) == ["The Key", "The Tale"]
    expect tab.texts(css("nav .badge")) == ["2 waiting"]
  })
}

// ## Showing the words

fn words_shown_to(judge: TestClient, id: Str) -> List<Words> {
  [1, 2, 3, 4].filter_map(number => judge.send(Server.judging.words(id, number)))
}

test "a moderator who asks gets just that passage and its thread, until its reports are closed" {
  play(() => {
    (cast, mo, max) = (Cast(), moderator("mo"), moderator("max"))
    id = cast.spam_at_end()
    send_report(cast.cy, id, 3)
    expect mo.send(Server.judging.waiting()) == 1 and words_shown_to(mo, id) == []
    showing = Server.judging.show_words(first_case(mo))
    mo.send(showing)
    expect words_shown_to(mo, id) == [Words { text: "Cheap pills!", thread: "Buy pills" }]
    expect words_shown_to(max, id) == []
    expect mo.send(Server.stories.progress(id)).legs.all(leg => leg.text is none)

    max.send(Server.judging.dismiss(first_case(max)))
    expect words_shown_to(mo, id) == []
    cast.cy.send(Server.turns.hand_back(id, 4))
    cast.ann.send(Server.turns.claim_story(id))
    send_report(cast.ann, id, 3)
    expect mo.send(showing) fails e and e.code == "no_open_report"
    expect words_shown_to(mo, id) == []
  })
}

test "no dismissal, letting-in or restart lets a moderator claim a story that they've read in" {
  play(() => {
    (Cast { admin, ann, bo, cy, .. }, mo) = (Cast(), moderator("mo"))
    id = started(8)
    shut_out(id, mo, ann, cy)
    bo.send(Server.turns.claim_story(id))
    send_report(bo, id, 5)
    bo.send(Server.turns.hand_back(id, 6))
    mo.send(Server.judging.show_words(first_case(mo)))
    mo.send(Server.judging.dismiss(first_case(mo)))
    admin.send(Server.moderation.let_back_in(id, id_of(admin, "mo")))
    kill()
    start([])
    expect mo.send(Server.turns.claim_story(id)) fails e and e.code == "has_peeked"
    admin.send(Server.moderation.delete(seen_by(admin)))
    expect scenarios.stored_rows("peeked").is_empty()
  })
}

test "a moderator who holds the story isn't shown the words, even once their time is up" {
  play(() => {
    (cast, mo) = (Cast(), moderator("mo"))
    id = cast.spam_in_middle()
    send_report(cast.cy, id, 2)
    cast.cy.send(Server.turns.hand_back(id, 4))
    mo.send(Server.turns.claim_story(id))
    wait(each(0s, 2h))
    expect mo.send(Server.judging.show_words(first_case(mo))) fails e and e.code == "holds_reported"
    expect words_shown_to(mo, id) == []
  })
}

test "a moderator who claims a story and asks for its words at once gets only one of them" {
  play(() => {
    (cast, mo) = (Cast(), moderator("mo"))
    id = cast.spam_in_middle()
    send_report(cast.cy, id, 2)
    cast.cy.send(Server.turns.hand_back(id, 4))
    both = [Server.turns.claim_story(id), Server.judging.show_words(first_case(mo))]
    simulate(only: [], () => {
      replies = tasks.map_index(2, i => mo.post_call(both[i]))
      expect replies.count(reply => reply.status() == 200) == 1
    })
  })
}

test "the screen asks before showing an unfinished story's words, and the lobby then says why"
    with test_tabs {
  play(() => {
    (cast, mo) = (Cast(), moderator("mo"))
    send_report(cast.ann, cast.spam_in_tale(), 3)
    id = cast.spam_at_end()
    send_report(cast.cy, id, 3)
    cast.cy.send(Server.turns.hand_back(id, 4))
    tab = mo.open_tab("/moderate")
    tab.click("Show the words: passage 3 of The Tale")
    tab.click("Show the words: passage 3 of The Key")
    expect tab.is_visible("You'll never be able to claim “The Key” again.")
    tab.click("Cancel")
    expect tab.texts(css(".words p")) == ["Three."]
    expect mo.open_tab("/").is_visible("Claim The Key")

    tab.click("Show the words: passage 3 of The Key")
    tab.click("Show them")
    expect tab.texts(css(".words p")) == ["Three.", "Cheap pills!", "Opens: Buy pills"]
    tab.click(css("nav a", text: "Stories"))
    expect tab.texts(css("#elsewhere .standing"))
      == ["You've read a reported passage, so you can't claim this story."]
    expect not tab.is_visible("Claim The Key")
  })
}
