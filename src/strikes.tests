// What a strike does to a story, its writers and its readers. choices.tests has what it does to the
// thread that a draft has chosen.
import tasks
import test_tabs { css }
import server/scenarios { TestClient, kill, start, wait }
import ./judging { CaseKey }
import ./main { play, play_on }
import ./moderation
import ./stories
import ./tales
import ./turns { Submission }
import ./helpers/accounts { joined, moderator, with_new_password }
import ./helpers/cast { Cast }
import ./helpers/moves {
  add_passage, desk_of, first_case, report_and_strike, seen_by, send_report, standing, started,
}
import ./helpers/old_data

with scenarios

// The last passage, and then the open threads.
fn on_desk(writer: TestClient, id: Str) -> List<Text> {
  desk = desk_of(writer, id)
  var words = desk.threads.map(thread => thread.text)
  if desk.last_passage is some(text) { words.insert(0, text) }
  words
}

test "a struck last passage is taken back, with the claim that followed it, even after a restart" {
  play(() => {
    (cast, di, mo) = (Cast(), joined("di"), moderator("mo"))
    Cast { ann, bo, cy, .. } = cast
    id = cast.spam_at_end()
    claiming = Server.turns.claim_story(id)
    send_report(cy, id, 3)
    mo.send(Server.judging.show_words(first_case(mo)))
    mo.send(Server.judging.strike(first_case(mo)))
    kill()
    start([])
    expect standing(cy, id) == (2, 1, none)
    expect bo.send(claiming) fails e and e.code == "wrote_last"
    expect mo.send(claiming) fails e and e.code == "has_peeked"
    mo.send(Server.turns.claim_story(started(4)))

    di.send(claiming)
    expect on_desk(di, id) == ["Two.", "The key"]
    di.send(Server.turns.write(id, 3, Submission { text: "Three." }))
    expect mo.send(Server.judging.words(id, 3)) is none
    if each(false, true) { add_passage(ann, id, "Four.") }
    cy.send(claiming)
    expect not desk_of(cy, id).is_last_chance
    wait(59m)
    expect bo.send(claiming) fails e and e.code == "held"
  })
}

test "a late strike spares the passage that was written in the struck one's place" {
  play(() => {
    (cast, mo, max) = (Cast(), moderator("mo"), moderator("max"))
    Cast { ann, bo, cy, eve, .. } = cast
    id = cast.spam_at_end()
    send_report(cy, id, 3)
    striking = Server.judging.strike(first_case(max))
    mo.send(striking)
    add_passage(joined("di"), id, "Three.")
    cy.send(Server.turns.claim_story(id))
    send_report(cy, id, 3)
    expect max.send(striking) fails e and e.code == "no_open_report"
    expect on_desk(cy, id) == ["Three.", "The key"]

    max.send(Server.judging.dismiss(first_case(max)))
    expect send_report(cy, id, 3) fails e and e.code == "already_reported"
    cy.send(Server.turns.write(id, 4, Submission { text: "Four.", resolves: 1 }))
    add_passage(ann, id, "Five.")
    add_passage(bo, id, "Six.")
    send_report(ann, id, 3)
    expect eve.send(Server.tales.read(id)) fails e and e.kind is :forbidden
  })
}

test "an earlier struck passage keeps its place and its author, and the hold goes on" {
  play(() => {
    (cast, mo) = (Cast(), moderator("mo"))
    Cast { cy, eve, .. } = cast
    id = cast.spam_in_middle()
    holder = cy.send(Server.stories.progress(id)).summary.holder
    send_report(cy, id, 2)
    expect desk_of(cy, id).room.must_resolve_oldest()
    expect cy.send(Server.stories.progress(id)).legs[1].text is none
    mo.send(Server.judging.strike(first_case(mo)))
    expect cy.send(Server.stories.progress(id)).summary.holder == holder
    expect on_desk(cy, id) == ["Three.", "The key"]

    cy.send(Server.turns.write(id, 4, Submission { text: "Four." }))
    expect add_passage(mo, id, "Five.") fails e and e.code == "must_resolve_oldest"
    mo.send(Server.turns.write(id, 5, Submission { text: "Five.", resolves: 1 }))
    tale = eve.send(Server.tales.read(id))
    expect tale.passages.map(passage => passage.text) == ["One.", none, "Three.", "Four.", "Five."]
    expect tale.passages[1].author == "eve"
    expect tale.threads.map(thread => thread.text) == ["The key"]
  })
}

test "every struck passage at the end is taken back, down to a blank page" {
  play(() => {
    (cast, mo) = (Cast(), moderator("mo"))
    Cast { ann, bo, cy, .. } = cast
    id = cast.spam_in_middle()
    for number in [2, 3] { report_and_strike(cy, mo, id, number) }
    expect standing(cy, id) == (1, 1, none)
    expect ann.send(Server.turns.claim_story(id)) fails e and e.code == "wrote_last"
    bo.send(Server.turns.claim_story(id))
    expect on_desk(bo, id) == ["One.", "The key"]

    report_and_strike(bo, mo, id, 1)
    expect standing(cy, id) == (0, 0, none) and scenarios.stored_rows("reported").is_empty()
    add_passage(cy, id, "Afresh.")
  })
}

test "a finished tale stays finished, and no screen has what was struck" with test_tabs {
  play(() => {
    (cast, mo) = (Cast(), moderator("mo"))
    Cast { ann, bo, eve, .. } = cast
    id = cast.spam_in_tale()
    send_report(ann, id, 1, :abuse)
    send_report(bo, id, 1)
    expect mo.send(Server.judging.list()).map(case => case.reports.map(it => it.reason))
      == [[:abuse, :spam]]
    key = first_case(mo)
    mo.send(Server.judging.show_words(key))
    expect mo.send(Server.tales.read(id)) fails e and e.kind is :forbidden
    mo.send(Server.judging.strike(key))
    expect mo.send(Server.judging.show_words(key)) fails e and e.code == "no_open_report"
    expect mo.send(Server.judging.words(id, 1)) is none
    expect bo.send(Server.tales.set_applause(id, 1, true)) fails e and e.kind is :forbidden
    expect send_report(bo, id, 1) fails e and e.kind is :forbidden

    for author in [copy ann, copy eve] {
      expect not author.post_call(Server.stories.progress(id)).contains("pills")
      tab = author.open_tab("/tales")
      expect tab.texts(css(".opening")) == ["Struck by a moderator"]
      tab.click("The Tale")
      expect tab.texts(css("#passage-1 p")) == ["Struck by a moderator", "1. eve"]
      expect not tab.screen().contains("pills") and tab.count(css("figure, #passage-1 button")) == 0
      tab.click("Download")
      expect tab.downloads()[0].text()
        == "The Tale\nBy eve, ann, and bo\n\nStruck by a moderator\n\nTwo.\n\nThree.\n"
    }

    report_and_strike(ann, mo, id, 3)
    expect bo.send(Server.tales.read(id)).passages.map(it => it.text) == [none, "Two.", none]
  })
}

test "a moderator can strike what they report, but can't judge their own passage" {
  play(() => {
    (Cast { ann, cy, eve, .. }, mo, max) = (Cast(), moderator("mo"), moderator("max"))
    id = started(6)
    add_passage(ann, id, "One.")
    add_passage(eve, id, "Cheap pills!")
    mo.send(Server.turns.claim_story(id))
    send_report(mo, id, 2)
    expect mo.send(Server.judging.show_words(first_case(mo))) fails e and e.code == "holds_reported"
    mo.send(Server.judging.strike(first_case(mo)))
    add_passage(mo, id, "Two.")
    cy.send(Server.turns.claim_story(id))
    send_report(cy, id, 2)
    expect mo.send(Server.judging.list()).is_empty() and mo.send(Server.judging.waiting()) == 0

    key = first_case(max)
    for request in [
      Server.judging.show_words(key),
      Server.judging.dismiss(key),
      Server.judging.strike(key),
    ] {
      expect mo.send(request) fails e and e.kind is :forbidden
      expect ann.send(request) fails e and e.kind is :forbidden
    }

    expect max.send(Server.judging.strike(CaseKey { ..key, number: 1 })) fails e
      and e.code == "no_open_report"
    max.send(Server.moderation.delete(seen_by(max)))
    expect max.send(Server.judging.list()).is_empty()
    expect max.send(Server.judging.strike(key)) fails e and e.code == "no_open_report"
  })
}

test "of a strike and a dismissal at once, just one is carried out" {
  play(() => {
    (cast, judges) = (Cast(), [moderator("mo"), moderator("max")])
    id = cast.spam_at_end()
    send_report(cast.cy, id, 3)
    key = first_case(judges[0])
    decisions = [Server.judging.strike(key), Server.judging.dismiss(key)]
    simulate(only: [], () => {
      accepted = tasks.map_index(2, i => judges[i].post_call(decisions[i]).status() == 200)
      expect accepted[0] != accepted[1]
      expect standing(cast.cy, id).0 == if accepted[0] { 2 } else { 3 }
    })
  })
}

test "a passage that's sent just as the one before it is struck is either kept or refused" {
  play(() => {
    (cast, mo) = (Cast(), moderator("mo"))
    id = cast.spam_at_end()
    send_report(cast.cy, id, 3)
    writing = Server.turns.write(id, 4, Submission { text: "Four.", resolves: 3 })
    striking = Server.judging.strike(first_case(mo))
    simulate(only: [], () => {
      replies = tasks.map_index(2, i => if i == 0 {
        cast.cy.post_call(writing)
      } else {
        mo.post_call(striking)
      })

      expect replies[1].status() == 200
      if replies[0].status() == 200 {
        expect standing(mo, id) == (4, 0, none)
      } else {
        expect standing(mo, id) == (2, 1, none) and replies[0].contains("not_holder")
      }
    })
  })
}

// ## On the page

test "a moderator strikes after confirming, and the holder is offered their unsent words"
    with test_tabs {
  play(() => {
    cast = Cast()
    id = cast.spam_at_end()
    desk = cast.cy.open_tab("/stories/{id}")
    desk.type("Your passage", "Hard-won words.")
    send_report(cast.cy, id, 3)
    tab = moderator("mo").open_tab("/moderate")
    tab.click("Strike: passage 3 of The Key")
    tab.click("Cancel")
    expect standing(cast.cy, id) == (3, 1, some("cy"))

    tab.click("Strike: passage 3 of The Key")
    tab.click("Strike it")
    expect tab.is_visible("No report is waiting.") and tab.texts(css(".written")) == ["2 of 6"]
    kill()
    start([])
    wait(1m)
    expect desk.is_visible("2 of 6 passages") and desk.is_visible("Hard-won words.")
    expect not desk.screen().contains("pills")
  })
}

test "a question that was left open doesn't strike the next passage to be reported" with test_tabs {
  play(() => {
    (cast, mo) = (Cast(), moderator("mo"))
    id = cast.spam_at_end()
    send_report(cast.cy, id, 3)
    tab = moderator("max").open_tab("/moderate")
    tab.click("Strike: passage 3 of The Key")
    mo.send(Server.judging.strike(first_case(mo)))
    add_passage(cast.ann, id, "Three.")
    cast.cy.send(Server.turns.claim_story(id))
    send_report(cast.cy, id, 3)
    has_caught_up = each(false, true)
    if has_caught_up {
      wait(10s)
      expect not tab.is_visible("Strike it")
    } else {
      tab.click("Strike it")
      expect tab.screen().contains("That report isn't open.")
    }

    expect on_desk(cast.cy, id) == ["Three.", "The key"]
  })
}

// ## Data from before there were reports

test "an old tale, hold and letting-in are as they were, and old passages can be struck" {
  play_on(old_data.before_reports, () => {
    (admin, bo) = (with_new_password("admin"), with_new_password("bo"))
    [held, finished] = admin.send(Server.moderation.list()) else panic("there are two stories")
    (id, reading) = (held.status.id, Server.tales.read(finished.status.id))
    tale = bo.send(reading)
    expect tale.passages.filter_map(it => it.text) == ["Cheap pills!", "Two."]
    expect tale.passages[0].applause.count == 1 and tale.threads.map(it => it.text) == ["Buy pills"]
    expect standing(bo, id) == (3, 0, some("bo")) and on_desk(bo, id) == ["Three."]
    expect held.shut_out.is_empty() and desk_of(bo, id).is_last_chance

    report_and_strike(bo, admin, finished.status.id, 1)
    first = bo.send(reading).passages[0]
    expect first.text is none and first.applause.count == 0
    report_and_strike(bo, admin, id, 3)
    bo.send(Server.turns.claim_story(id))
    expect on_desk(bo, id) == ["Two.", "The key"]
  })
}
