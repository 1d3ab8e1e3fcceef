// The first scenes call the server directly, as anyone could. The rest use the page.
import test_tabs { BrowserTab, css, open_tab }
import server/backend { fake_user }
import server/scenarios { TestClient, anonymous, becomes_true, wait }
import ./judging
import ./main { play }
import ./moderation
import ./stories
import ./story { new_story }
import ./tales
import ./turns
import ./helpers/accounts { joined, signed_in }
import ./helpers/cast { Cast }
import ./helpers/moves { add_passage, first_case, report_and_strike, seen_by, send_report, started }

with scenarios, test_tabs

// Returns a line for each story that's listed.
fn found_by(writer: TestClient, text: Str) -> List<Text> {
  results = writer.send(Server.search.find(text))
  expect results.listed.size == min(results.total, 20)
  results.listed.map(story => match story.passage {
    some(FoundPassage { number, shown: :words(words) }) => "{story.title}, {number}: {words}"
    some(FoundPassage { number, shown: :thread(name) }) => "{story.title}, {number} opens {name}"
    none => copy story.title
  })
}

test "a story is listed once, with its earliest passage whose words or thread match" {
  play(() => {
    (id, ann, bo) = (started(3), joined("ann"), joined("bo"))
    add_passage(ann, id, "A door.", opens: "The dog at the door")
    add_passage(bo, id, "A dog and a cat.")
    add_passage(ann, id, "The cat had the key.", resolves: 1)
    expect found_by(bo, "door") == ["The Key, 1: A door."]
    expect found_by(bo, "dog") == ["The Key, 1 opens The dog at the door"]
    expect found_by(bo, "cat") == ["The Key, 2: A dog and a cat."]
    expect found_by(bo, "key") == ["The Key, 3: The cat had the key."]
    expect found_by(bo, "door. A dog") == [] and found_by(bo, "door. The dog") == []
  })
}

test "until the end, a search looks only in a writer's own passages and on their desk" {
  play(() => {
    (id, ann, bo, cy) = (started(6), joined("ann"), joined("bo"), joined("cy"))
    add_passage(ann, id, "One dog.", opens: "The dog")
    add_passage(bo, id, "Two.", opens: "The boat")
    add_passage(ann, id, "Three.", resolves: 2)
    for text in ["one", "dog", "three"] {
      for outsider in [copy bo, copy cy, signed_in("admin")] {
        expect found_by(outsider, text) == []
      }
    }

    expect found_by(ann, "dog") == ["The Key, 1: One dog."] and found_by(ann, "boat") == []
    expect found_by(bo, "boat") == ["The Key, 2 opens The boat"]

    cy.send(Server.turns.claim_story(id))
    expect found_by(cy, "three") == ["The Key, 3: Three."]
    expect found_by(cy, "dog") == ["The Key, 1 opens The dog"]
    expect ["one", "two", "boat"].all(text => found_by(cy, text) == [])
    cy.send(Server.turns.hand_back(id, 4))
    expect found_by(cy, "three") == [] and found_by(cy, "dog") == []
  })
}

test "anyone finds a finished tale by its title, but only its authors by its words" {
  play(() => {
    cast = Cast()
    _ = cast.spam_in_tale()
    expect found_by(cast.ann, "t") == ["The Tale, 2: Two."]
    for outsider in [copy cast.cy, copy cast.admin] {
      expect found_by(outsider, "t") == ["The Tale"] and found_by(outsider, "pills") == []
    }
  })
}

test "a moderator doesn't find reported words, and nobody finds struck ones" {
  play(() => {
    cast = Cast()
    id = cast.spam_in_tale()
    send_report(cast.ann, id, 1)
    cast.admin.send(Server.judging.show_words(first_case(cast.admin)))
    expect found_by(cast.admin, "pills") == []
    expect found_by(cast.eve, "pills") == ["The Tale, 1: Cheap pills!"]
    cast.admin.send(Server.judging.strike(first_case(cast.admin)))
    for reader in [copy cast.ann, copy cast.eve, copy cast.admin] {
      expect found_by(reader, "pills") == []
    }

    expect found_by(cast.eve, "two") == ["The Tale, 2: Two."]
  })
}

test "writing in a story brings it to the top, but claiming it doesn't" {
  play(() => {
    (ann, bo) = (joined("ann"), joined("bo"))
    (first, second, _) = (started(4, "Round 1"), started(4, "Round 2"), started(4, "Round 3"))
    wait(1m)
    add_passage(ann, first, "Go.")
    bo.send(Server.turns.claim_story(second))
    expect found_by(bo, "round") == ["Round 1", "Round 3", "Round 2"]
  })
}

test "a passage that's taken back no longer brings its story to the top" {
  play(() => {
    cast = Cast()
    (id, _) = (started(4, "Round 1"), started(4, "Round 2"))
    add_passage(cast.eve, id, "Cheap pills!")
    expect found_by(cast.ann, "round") == ["Round 1", "Round 2"]
    cast.cy.send(Server.turns.claim_story(id))
    report_and_strike(cast.cy, cast.admin, id, 1)
    expect found_by(cast.ann, "round") == ["Round 2", "Round 1"]
  })
}

test "of stories that were started at the same moment, the last is listed first" {
  var db = State {}
  count = each(0, 1, 20, 21)
  for number in 1..=count { db.stories.put(number.zero_pad(2), new_story(4)) }
  results = find(fake_user("ann"), db, "key")
  expect results.total == count
  expect results.listed.map(story => story.id)
    == List.filled_by(min(count, 20), i => (count - i).zero_pad(2))
}

test "the server refuses a visitor, a blank search and one of over 80 characters" {
  play(() => {
    (_, ann) = (started(4), joined("ann"))
    expect anonymous().send(Server.search.find("key")) fails e and e.kind is :signed_out
    expect found_by(ann, "🧵".repeat(80)) == []
    for text in ["", " ", "\u{A0}", "k".repeat(81)] {
      reply = ann.post("/_calls/search/find", "\{\"text\":\"{text}\"}")
      expect reply.status() == 400 and reply.contains("Search for 1 to 80 characters.")
    }
  })
}

// ## The page

// Returns the count, and then each result's title, passage number and words.
fn results_in(tab: BrowserTab) -> List<Text> { tab.texts(css("#results p, #results h2")) }

fn look_for(tab: BrowserTab, text: Str) -> List<Text> {
  tab.type("Find a story", text)
  results_in(tab)
}

const none_found: List<Text> = ["No story matches."]
const one_found = "1 story matches."

// The next four are the steps of one scene, and each goes on from the stories that are there.
fn find_new_tale(ann: TestClient, bo: TestClient) {
  id = started(3, "The Lighthouse Keeper")
  add_passage(ann, id, "Mara found the lamp room locked.", opens: "The missing key")
  add_passage(bo, id, "A boat\nscraped the rocks.")
  add_passage(ann, id, "The lamp was lit at last.", resolves: 1)
  tab = bo.open_tab("/")
  expect look_for(tab, "LAMP")
    == [one_found, "The Lighthouse Keeper", "Passage 1", "Mara found the lamp room locked."]
  expect tab.is_visible("1 new") and bo.send(Server.tales.shelf())[0].is_new
  tab.click("The Lighthouse Keeper")
  expect tab.address() == "/tales/{id}" and not bo.send(Server.tales.shelf())[0].is_new
}

fn find_each_part(bo: TestClient) {
  (tab, title) = (bo.open_tab("/"), "The Lighthouse Keeper")
  expect look_for(tab, "  boat   scraped ")
    == [one_found, title, "Passage 2", "A boat scraped the rocks."]
  expect look_for(tab, "scraped boat") == none_found
  expect look_for(tab, "missing key")
    == [one_found, title, "Passage 1 opened the thread", "The missing key"]
  expect look_for(tab, "keeper") == [one_found, title]
  expect look_for(tab, "ke") == [one_found, title, "Passage 1", "Mara found the lamp room locked."]
}

const wedding_found: List<Text> = [
  one_found,
  "A Wedding in Winter",
  "Passage 1",
  "Élodie was 100% sure.",
]

fn find_and_write(cy: TestClient) -> Text {
  (id, tab) = (started(4, "A Wedding in Winter"), cy.open_tab("/"))
  expect look_for(tab, "wedding") == [one_found, "A Wedding in Winter"]
  tab.click("A Wedding in Winter")
  expect tab.address() == "/stories/{id}"
  tab.click("Claim A Wedding in Winter")
  tab.type("Your passage", "Élodie was 100% sure.")
  tab.click("Pass it on")
  tab.click("Stories")
  expect tab.value("Find a story") == ""
  for text in ["élodie", "100%"] { expect look_for(tab, text) == wedding_found }
  for text in ["elodie", "1.0", "100*"] { expect look_for(tab, text) == none_found }
  id
}

fn find_own_desk(bo: TestClient, id: Str) {
  tab = bo.open_tab("/")
  tab.click("Claim A Wedding in Winter")
  tab.type("Your passage", "She was wrong")
  holder = bo.send(Server.stories.progress(id)).summary.holder
  tab.click("Stories")
  wait(10m)
  expect look_for(tab, "sure") == wedding_found
  tab.click("A Wedding in Winter")
  expect tab.address() == "/stories/{id}" and tab.value("Your passage") == "She was wrong"
  expect tab.is_visible("It's yours for 50 more minutes.")
  expect holder?.name == "bo" and bo.send(Server.stories.progress(id)).summary.holder == holder
}

test "writers find a tale, a blank story and their own desk, and searching changes none of them" {
  set_time_limit(2m)
  play(() => {
    (ann, bo, cy) = (joined("ann"), joined("bo"), joined("cy"))
    find_new_tale(ann, bo)
    find_each_part(bo)
    find_own_desk(bo, find_and_write(cy))
  })
}

fn rounds(from: Int, down_to: Int) -> List<Text> {
  List.filled_by(from - down_to + 1, i => "Round {from - i}")
}

test "the latest 20 are listed and all are counted, and the list follows a deletion" {
  play(() => {
    (ann, admin) = (joined("ann"), signed_in("admin"))
    var ids = List<Text>()
    for number in 1..=25 {
      ids.push(admin.send(Server.moderation.start("Round {number}", 4)))
      wait(1m)
    }

    add_passage(ann, ids[1], "Go.")
    tab = ann.open_tab("/")
    expect look_for(tab, "round")
      == ["25 stories match. Here are the latest 20.", "Round 2"] + rounds(25, 7)
    admin.send(Server.moderation.delete(seen_by(admin)))
    expect becomes_true(10s, () => not tab.is_visible("Round 25"))
    expect results_in(tab)
      == ["24 stories match. Here are the latest 20.", "Round 2"] + rounds(24, 6)
  })
}

test "a match at the end of the longest passage is among the 150 characters that are shown" {
  play(() => {
    (id, ann) = (started(4), joined("ann"))
    add_passage(ann, id, "{"and ".repeat(497)}the very end")
    shown = look_for(ann.open_tab("/"), "the very end")
    expect shown == [one_found, "The Key", "Passage 1", "…{"and ".repeat(34)}the very end"]
    expect shown[3].char_count() <= 150
  })
}

test "straight and curly quotes find each other, and are shown as they were written" {
  set_time_limit(2m)
  play(() => {
    (ann, bo) = (joined("ann"), joined("bo"))
    (curly, straight) = ("“Don’t look,” she said.", `I can't say "never".`)
    add_passage(ann, started(4, "One"), curly)
    add_passage(ann, started(4, "Two"), straight)
    tab = ann.open_tab("/")
    for text in ["don't", "don‘t", `"don't look,"`] {
      expect look_for(tab, text) == [one_found, "One", "Passage 1", curly]
      expect found_by(bo, text) == []
    }

    for text in ["can’t", "“never”"] {
      expect look_for(tab, text) == [one_found, "Two", "Passage 1", straight]
      expect found_by(bo, text) == []
    }

    for text in ["dont", "'never'"] {
      expect look_for(tab, text) == none_found and found_by(bo, text) == []
    }
  })
}

test "a blank box shows the lobby, and more than 80 characters are refused beside it" {
  set_time_limit(2m)
  play(() => {
    (title, refusal) = ("k".repeat(80), "Search for up to 80 characters.")
    (_, tab) = (started(4, title), joined("ann").open_tab("/"))
    lobby = tab.screen()
    expect look_for(tab, title) == [one_found, title] and not tab.is_visible(refusal)
    expect not tab.is_visible("Waiting for a writer")
    expect look_for(tab, "{title}k") == [] and tab.has_text(css("[role=search]"), refusal)
    expect tab.value("Find a story") == "{title}k"
    expect tab.attribute("Find a story", "aria-invalid") == "true"
    for blank in ["   ", "\u{3000}", " ".repeat(81), ""] {
      expect look_for(tab, blank) == [] and tab.is_visible("Claim {title}")
      expect not tab.is_visible(refusal)
    }

    expect tab.screen() == lobby
    visitor = open_tab("/?search=k")
    expect visitor.is_visible("Sign in") and not visitor.is_visible(title)
  })
}

test "someone else's finished tale opens on the story's screen, and Back returns to the search" {
  play(() => {
    cast = Cast()
    (id, tab) = (cast.spam_in_tale(), cast.cy.open_tab("/"))
    expect look_for(tab, "tale") == [one_found, "The Tale"]
    tab.click("The Tale")
    expect tab.address() == "/stories/{id}"
    expect tab.is_visible("This tale is finished. Only its authors can read it.")
    tab.back()
    expect tab.value("Find a story") == "tale" and results_in(tab) == [one_found, "The Tale"]
    tab.click("Stories")
    expect tab.value("Find a story") == "" and tab.is_visible("Waiting for a writer")
  })
}

test "a search comes back from the address just as it was typed" {
  play(() => {
    title = "Q&A #1: 5+5 = 100%?"
    (_, tab) = (started(4, title), joined("ann").open_tab("/"))
    expect look_for(tab, " {title} ") == [one_found, title]
    wait(1s)
    tab.reload()
    expect tab.value("Find a story") == " {title} " and results_in(tab) == [one_found, title]
  })
}

test "while a search is unanswered, no story is listed for text that it doesn't have" {
  play(() => {
    (_, tab) = (started(4), joined("ann").open_tab("/"))
    expect look_for(tab, "key") == [one_found, "The Key"]
    if each(true, false) {
      tab.set_network(:late_request(5s), only: "keys")
    } else {
      tab.set_network(:offline)
    }

    expect look_for(tab, "keys") == ["Searching…"]
    wait(1m)
    expect results_in(tab).size == 1 and results_in(tab) != ["Searching…"]
    tab.set_network(:ok)
    expect becomes_true(1m, () => results_in(tab) == none_found)
  })
}

test "words that are struck leave the results that are on a screen" {
  play(() => {
    cast = Cast()
    (id, tab) = (cast.spam_at_end(), cast.eve.open_tab("/"))
    expect look_for(tab, "cheap") == [one_found, "The Key", "Passage 3", "Cheap pills!"]
    report_and_strike(cast.cy, cast.admin, id, 3)
    expect becomes_true(10s, () => results_in(tab) == none_found)
  })
}
