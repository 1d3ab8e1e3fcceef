import test_tabs { css }
import server/scenarios { TestClient, wait }
import ./account { signed_in }
import ./main { play }
import ./people { invited }
import ./reports { Cast, send_report }
import ./turns { add_passage, started }

with scenarios

pub fn moderator(name: Str) -> TestClient { invited(name, :moderator).0 }

// The case that has waited longest.
pub fn first_case(judge: TestClient) -> CaseKey { judge.send(Server.judging.list())[0].key }

test "a dismissed passage can be reported by another writer, and a late decision leaves that open" {
  play(() => {
    (cast, mo) = (Cast(), moderator("mo"))
    id = cast.spam_in_tale()
    send_report(cast.ann, id, 1)
    dismissing = Server.judging.dismiss(first_case(mo))
    mo.send(dismissing)
    expect send_report(cast.ann, id, 1) fails e and e.code == "already_reported"
    send_report(cast.bo, id, 1)
    expect mo.send(dismissing) fails e and e.code == "no_open_report"
    expect mo.send(Server.judging.list())[0].reports.map(it => it.reporter.name) == ["bo"]
  })
}

test "a decision also closes a report that came in after the screen was drawn" {
  play(() => {
    (cast, mo) = (Cast(), moderator("mo"))
    id = cast.spam_in_tale()
    send_report(cast.ann, id, 1)
    key = first_case(mo)
    send_report(cast.bo, id, 1)
    mo.send(Server.judging.dismiss(key))
    expect mo.send(Server.judging.waiting()) == 0
  })
}

test "each reported passage is listed once, longest wait first, but not to its author"
    with test_tabs {
  play(() => {
    (cast, mo) = (Cast(), moderator("mo"))
    (tale, own) = (cast.spam_in_tale(), started(4, "Mo's"))
    id = cast.spam_at_end()
    tab = mo.open_tab("/moderate")
    expect tab.is_visible("No report is waiting.") and tab.count(css("nav .badge")) == 0

    add_passage(mo, own, "One.")
    cast.ann.send(Server.turns.claim_story(own))
    send_report(cast.ann, own, 1)
    send_report(cast.ann, tale, 3, :abuse)
    wait(5m)
    send_report(cast.cy, id, 3)
    send_report(cast.eve, tale, 3, :nonsense)
    send_report(cast.eve, tale, 2)
    wait(10s)
    expect tab.texts(css("nav .badge")) == ["3 waiting"]
    expect signed_in("admin").send(Server.judging.waiting()) == 4
    expect tab.texts(css(".subject a, .subject .detail"))
      == ["The Tale", "Passage 3", "The Key", "Passage 3", "The Tale", "Passage 2"]
    expect tab.texts(css(".author span"))
      == ["bo", "bo@example.com", "eve", "eve@example.com", "ann", "ann@example.com"]
    expect tab.texts(css(".reporters span")) == [
      "Abuse", "ann", "ann@example.com", "Nonsense", "eve", "eve@example.com",
      "Spam", "cy", "cy@example.com",
      "Spam", "eve", "eve@example.com",
    ]
    expect not mo.post_call(Server.judging.list()).contains("pills")

    tab.click("Dismiss: passage 3 of The Tale")
    expect tab.texts(css(".subject a")) == ["The Key", "The Tale"]
    expect tab.texts(css("nav .badge")) == ["2 waiting"]
  })
}
