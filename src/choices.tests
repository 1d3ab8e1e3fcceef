// What becomes of the thread that a draft has chosen, when a strike changes the desk under it.
import test_tabs { BrowserTab, css }
import server/scenarios { TestClient, kill, start, wait }
import ./main { play }
import ./new_text { NewThread }
import ./turns { Desk, Submission }
import ./helpers/cast { Cast }
import ./helpers/moves { add_passage, desk_of, report_and_strike, started }

with scenarios, test_tabs

// Where a writer's tab is while their story changes.
type Whereabouts = open | closed | offline

// Cy types a passage, and chooses a thread unless its name is empty.
fn Cast.begin_draft(self, id: Str, thread: Str) -> BrowserTab {
  tab = @cy.open_tab("/stories/{id}")
  tab.type(css("textarea"), "He rowed out.")
  if thread != "" { tab.click(thread) }
  wait(5s)
  tab
}

// Returns the tab in which Cy goes on after `change`.
fn Cast.come_back(
  self,
  id: Str,
  tab: BrowserTab,
  whereabouts: Whereabouts,
  change: fn(),
) -> BrowserTab {
  if whereabouts is :closed { tab.close() }
  if whereabouts is :offline { tab.set_network(:offline) }
  change()
  if whereabouts is :closed { return @cy.open_tab("/stories/{id}") }
  tab.set_network(:ok)
  wait(if whereabouts is :offline { 1m } else { 10s })
  tab
}

// The third passage is struck and written afresh, and Cy claims the fourth on another device.
fn Cast.rewrite_third(self, id: Str, opens: Str, resolves: Int? = none) {
  report_and_strike(@cy, @admin, id, 3)
  wait(10s)
  add_passage(@ann, id, "Three.", opens, resolves)
  @cy.send(Server.turns.claim_story(id))
}

fn chosen_in(tab: BrowserTab) -> List<Text> {
  tab.texts(css(".thread strong")).filter(name => tab.is_checked(name))
}

// Passes the draft on, and returns the threads that the next writer gets.
fn Cast.pass_on(self, id: Str, tab: BrowserTab) -> List<Text> {
  number = desk_of(@cy, id).number
  tab.click("Pass it on")
  @bo.send(Server.turns.claim_story(id))
  desk = desk_of(@bo, id)
  expect desk.number == number + 1 and desk.last_passage == "He rowed out."
  desk.threads.map(thread => thread.text)
}

test "a draft comes back in a new tab with its choice and its new thread, and asks nothing" {
  play(() => {
    (cast, id) = (Cast(), started(6))
    add_passage(cast.ann, id, "One.", opens: "The key")
    add_passage(cast.bo, id, "Two.", opens: "The dog")
    cast.cy.send(Server.turns.claim_story(id))
    first = cast.begin_draft(id, "The dog")
    first.type("Open a thread", "The boat")
    wait(5s)
    tab = cast.come_back(id, first, :closed, () => {})
    expect tab.value("Your passage") == "He rowed out." and tab.value("Open a thread") == "The boat"
    expect chosen_in(tab) == ["The dog"] and not tab.is_visible("Continue here")
    expect cast.pass_on(id, tab) == ["The key", "The boat"]
  })
}

test "the choice of a struck thread doesn't pass to the one that's opened in its place" {
  set_time_limit(2m)
  play(() => {
    (cast, fresh) = (Cast(), each("The boat", "Buy pills"))
    id = cast.spam_at_end()
    first = cast.begin_draft(id, "Buy pills")
    whereabouts = each(Whereabouts.open, :closed, :offline)
    tab = cast.come_back(id, first, whereabouts, () => cast.rewrite_third(id, opens: fresh))
    expect tab.value("Your passage") == "He rowed out." and chosen_in(tab) == []
    expect cast.pass_on(id, tab) == ["The key", fresh]
  })
}

test "a struck thread that was chosen is named among the unsent words, and not at the next turn" {
  play(() => {
    cast = Cast()
    id = cast.spam_at_end()
    tab = cast.begin_draft(id, "Buy pills")
    report_and_strike(cast.cy, cast.admin, id, 3)
    kill()
    start([])
    wait(1m)
    expect tab.is_visible("2 of 6 passages") and tab.is_visible("He rowed out.")

    // The draft on his own device quotes the thread that he chose. Nothing else names it.
    quoted = "Resolve a thread\nBuy pills\n[Discard]"
    expect tab.screen().contains(quoted) and not tab.screen().replace(quoted, "").contains("pills")

    add_passage(cast.ann, id, "Three.", resolves: 1)
    wait(10s)
    tab.click("Claim The Key")
    expect tab.value("Your passage") == "He rowed out." and not tab.screen().contains("pills")
    expect cast.pass_on(id, tab) == []
  })
}

test "the choice of a thread that wasn't struck is kept" {
  set_time_limit(2m)
  play(() => {
    (cast, id) = (Cast(), started(6))
    add_passage(cast.ann, id, "One.", opens: "The key")
    add_passage(cast.bo, id, "Two.")
    add_passage(cast.eve, id, "Cheap pills!", opens: "Buy pills")
    cast.cy.send(Server.turns.claim_story(id))
    first = cast.begin_draft(id, "The key")
    whereabouts = each(Whereabouts.open, :closed, :offline)
    tab = cast.come_back(id, first, whereabouts, () => cast.rewrite_third(id, opens: "The boat"))
    expect chosen_in(tab) == ["The key"]
    expect cast.pass_on(id, tab) == ["The boat"]
  })
}

test "a passage that was on its way during the strike doesn't resolve the fresh thread" {
  play(() => {
    cast = Cast()
    id = cast.spam_at_end()
    tab = cast.begin_draft(id, "Buy pills")
    tab.set_network(:offline)
    tab.click("Pass it on")
    cast.rewrite_third(id, opens: "The boat")
    tab.set_network(:ok)
    wait(1m)
    expect tab.is_visible("That thread isn't open.") and chosen_in(tab) == []
    expect cast.pass_on(id, tab) == ["The key", "The boat"]
  })
}

// Opens and resolves as asked, as far as the threads allow.
fn write_next(writer: TestClient, id: Str, name: Str, resolves_oldest: Bool = false) {
  writer.send(Server.turns.claim_story(id))
  Desk { number, threads, room, .. } = desk_of(writer, id)
  does_resolve = resolves_oldest or room.must_resolve_oldest()
  resolves = if does_resolve { threads.first()?.opened_in } else { none }
  opens = if room.may_open(also_resolves: resolves is not none) { NewThread.of(name) } else { none }
  writer.send(Server.turns.write(id, number, Submission { text: "More.", opens, resolves }))
}

test "after any strike, a desk shows and resolves just the compulsory thread or its writer's pick" {
  set_time_limit(10m)
  play(() => {
    length = each(5, 6)
    (cast, id) = (Cast(), started(length))
    write_next(cast.ann, id, "The key")
    write_next(cast.bo, id, each("", "The dog"))
    write_next(cast.eve, id, "Buy pills", resolves_oldest: each(false, true))
    cast.cy.send(Server.turns.claim_story(id))
    was = desk_of(cast.cy, id)
    free_choices = if was.room.must_resolve_oldest() { 0 } else { was.threads.size }
    pick = was.threads[..free_choices].get(each(0..=free_choices))?.text
    struck = was.threads[each(0..was.threads.size)].opened_in

    first = cast.begin_draft(id, pick else "")
    tab = cast.come_back(id, first, each(Whereabouts.open, :closed), () => {
      report_and_strike(cast.cy, cast.admin, id, struck)
      if struck == 3 {
        write_next(cast.ann, id, "The boat", resolves_oldest: each(false, true))
        cast.cy.send(Server.turns.claim_story(id))
      }
    })

    names = desk_of(cast.cy, id).threads.map(thread => thread.text)
    right = if names.size == length - 3 { names.first() } else { pick }
    expect chosen_in(tab) == names.filter(name => name == right)
    expect cast.pass_on(id, tab) == names.filter(name => name != right)
  })
}

test "a thread is chosen for a writer just while it's compulsory, whichever thread is struck" {
  set_time_limit(2m)
  play(() => {
    cast = Cast()
    id = cast.spam_in_middle()
    first = cast.begin_draft(id, "")
    expect chosen_in(first) == ["The key"]
    (struck, left) = each((1, "Buy pills"), (2, "The key"))
    tab = cast.come_back(id, first, each(Whereabouts.open, :closed, :offline), () => {
      report_and_strike(cast.cy, cast.admin, id, struck)
    })

    expect tab.texts(css(".thread strong")) == [left] and chosen_in(tab) == []
    expect not tab.screen().contains("The ending is near")
    expect tab.value("Your passage") == "He rowed out."
    expect cast.pass_on(id, tab) == [left]
    expect tab.texts(css(".legs .prose"))[struck - 1] == "Struck by a moderator"
  })
}

test "a new thread that there's no longer room for doesn't hold up the passage" {
  set_time_limit(2m)
  play(() => {
    (cast, id) = (Cast(), started(5))
    add_passage(cast.ann, id, "One.", opens: "The key")
    add_passage(cast.bo, id, "Two.")
    add_passage(cast.eve, id, "Cheap pills!")
    cast.cy.send(Server.turns.claim_story(id))
    first = cast.begin_draft(id, "The key")
    first.type("Open a thread", each("The dog", "a\tb"))
    wait(5s)
    whereabouts = each(Whereabouts.open, :closed, :offline)
    tab = cast.come_back(id, first, whereabouts, () => cast.rewrite_third(id, opens: "The boat"))
    expect tab.is_visible("It's too late to open a new thread.")
    expect cast.pass_on(id, tab) == ["The boat"]
  })
}
