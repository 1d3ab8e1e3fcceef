import tasks
import test_tabs { css }
import server/scenarios { TestClient }
import ./main { play }
import ./moderation
import ./turns
import ./helpers/cast { Cast }
import ./helpers/moves { seen_by, send_report }

with scenarios

// Reports every passage, and some that don't exist, and returns those that were accepted.
fn report_all(writer: TestClient, id: Str) -> List<Int> {
  var accepted = List<Int>()
  for number in -1..=7 {
    status = writer.post_call(Server.reports.report(id, number, :spam)).status()
    expect status is 200 | 403
    if status == 200 { accepted.push(number) }
  }

  accepted
}

test "only the holder reports the last passage, and only once, and the game goes on" {
  play(() => {
    cast = Cast()
    id = cast.spam_at_end()
    for other in [copy cast.ann, copy cast.eve, copy cast.admin] {
      expect report_all(other, id) == []
    }

    expect report_all(cast.cy, id) == [3]
    expect send_report(cast.cy, id, 3, :abuse) fails e and e.code == "already_reported"
    cast.cy.send(Server.turns.write(id, 4, turns.Submission { text: "Four.", resolves: 3 }))
  })
}

test "a holder reports the open threads, apart from their own" {
  play(() => {
    cast = Cast()
    id = cast.spam_in_middle()
    expect report_all(cast.cy, id) == [1, 2, 3]
    cast.cy.send(Server.turns.hand_back(id, 4))
    cast.ann.send(Server.turns.claim_story(id))
    expect report_all(cast.ann, id) == [2, 3]
  })
}

test "a finished tale's authors report each other's passages, and nobody else does" {
  play(() => {
    cast = Cast()
    id = cast.spam_in_tale()
    expect report_all(cast.ann, id) == [1, 3] and report_all(cast.bo, id) == [1, 2]
    expect report_all(cast.cy, id) == [] and report_all(cast.admin, id) == []
  })
}

test "a writer who reports a passage twice at once has reported it once" {
  play(() => {
    cast = Cast()
    reporting = Server.reports.report(cast.spam_at_end(), 3, :spam)
    simulate(only: [], () => {
      replies = tasks.map_index(2, _ => cast.cy.post_call(reporting))
      expect replies.count(reply => reply.status() == 200) == 1
      expect replies.count(reply => reply.contains("already_reported")) == 1
    })
  })
}

test "deleting a story removes its reports, and no others" {
  play(() => {
    cast = Cast()
    send_report(cast.ann, cast.spam_in_tale(), 1)
    send_report(cast.cy, cast.spam_at_end(), 3)
    cast.admin.send(Server.moderation.delete(seen_by(cast.admin)))
    expect scenarios.stored_rows("cases").size == 1 and scenarios.stored_rows("reported").size == 1
  })
}

// ## On the page

test "at the desk, a report marks both the passage and its thread, and keeps what was typed"
    with test_tabs {
  play(() => {
    cast = Cast()
    id = cast.spam_at_end()
    tab = cast.cy.open_tab("/stories/{id}")
    tab.type("Your passage", "Hard-won words.")
    tab.click(
      if each(false, true) { "Report the last passage" } else { "Report the thread Buy pills" }
    )
    expect tab.texts(css("[role=menuitem]")) == ["Spam", "Abuse", "Nonsense"]
    tab.click("Spam")
    expect tab.texts(css(".reported")) == ["Reported", "Reported"]
      and tab.count(css(".report")) == 0
    expect tab.value("Your passage") == "Hard-won words." and not tab.is_checked("Buy pills")

    cast.cy.send(Server.turns.hand_back(id, 4))
    cast.ann.send(Server.turns.claim_story(id))
    next = cast.ann.open_tab("/stories/{id}")
    expect next.count(css(".reported")) == 0 and next.count(css(".report")) == 2
  })
}

test "a tale offers to report only the others' passages, and shows a mark only to the reporter"
    with test_tabs {
  play(() => {
    cast = Cast()
    id = cast.spam_in_tale()
    tab = cast.ann.open_tab("/tales/{id}")
    tab.click("Report passage 1")
    tab.click("Abuse")
    expect tab.texts(css("#passage-1 .reported")) == ["Reported"]
    expect tab.count(css(".report")) == 1 and tab.is_visible("Report passage 3")
    for other in [copy cast.bo, copy cast.eve] {
      expect other.open_tab("/tales/{id}").count(css(".reported")) == 0
    }
  })
}
