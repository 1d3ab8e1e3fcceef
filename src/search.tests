// The first scenes call the server directly, as anyone could.
import server/scenarios { TestClient, anonymous, wait }
import ./account { joined, signed_in }
import ./judging { first_case }
import ./main { play }
import ./reports { Cast, send_report }
import ./turns { add_passage, started }

with scenarios

// Returns a line for each story that's listed.
fn found_by(writer: TestClient, text: Str) -> List<Text> {
  results = writer.send(Server.search.find(text))
  expect results.listed.size == min(results.total, 20)
  results.listed.map(story => match story.passage {
    some(FoundPassage { number, shown: :words(words) }) => "{story.title}, {number}: {words}"
    some(FoundPassage { number, shown: :thread(name) }) => "{story.title}, {number} opens {name}"
    none => copy story.title
  })
}

test "a story is listed once, with its earliest passage whose words or thread match" {
  play(() => {
    (id, ann, bo) = (started(3), joined("ann"), joined("bo"))
    add_passage(ann, id, "A door.", opens: "The dog at the door")
    add_passage(bo, id, "A dog and a cat.")
    add_passage(ann, id, "The cat had the key.", resolves: 1)
    expect found_by(bo, "door") == ["The Key, 1: A door."]
    expect found_by(bo, "dog") == ["The Key, 1 opens The dog at the door"]
    expect found_by(bo, "cat") == ["The Key, 2: A dog and a cat."]
    expect found_by(bo, "key") == ["The Key, 3: The cat had the key."]
    expect found_by(bo, "door. A dog") == [] and found_by(bo, "door. The dog") == []
  })
}

test "until the end, a search looks only in a writer's own passages and on their desk" {
  play(() => {
    (id, ann, bo, cy) = (started(6), joined("ann"), joined("bo"), joined("cy"))
    add_passage(ann, id, "One dog.", opens: "The dog")
    add_passage(bo, id, "Two.", opens: "The boat")
    add_passage(ann, id, "Three.", resolves: 2)
    for text in ["one", "dog", "three"] {
      for outsider in [copy bo, copy cy, signed_in("admin")] {
        expect found_by(outsider, text) == []
      }
    }

    expect found_by(ann, "dog") == ["The Key, 1: One dog."] and found_by(ann, "boat") == []
    expect found_by(bo, "boat") == ["The Key, 2 opens The boat"]

    cy.send(Server.turns.claim_story(id))
    expect found_by(cy, "three") == ["The Key, 3: Three."]
    expect found_by(cy, "dog") == ["The Key, 1 opens The dog"]
    expect ["one", "two", "boat"].all(text => found_by(cy, text) == [])
    cy.send(Server.turns.hand_back(id, 4))
    expect found_by(cy, "three") == [] and found_by(cy, "dog") == []
  })
}

test "anyone finds a finished tale by its title, but only its authors by its words" {
  play(() => {
    cast = Cast()
    _ = cast.spam_in_tale()
    expect found_by(cast.ann, "t") == ["The Tale, 2: Two."]
    for outsider in [copy cast.cy, signed_in("admin")] {
      expect found_by(outsider, "t") == ["The Tale"] and found_by(outsider, "pills") == []
    }
  })
}

test "a moderator doesn't find reported words, and nobody finds struck ones" {
  play(() => {
    (cast, admin) = (Cast(), signed_in("admin"))
    id = cast.spam_in_tale()
    send_report(cast.ann, id, 1)
    admin.send(Server.judging.show_words(first_case(admin)))
    expect found_by(admin, "pills") == []
    expect found_by(cast.eve, "pills") == ["The Tale, 1: Cheap pills!"]
    admin.send(Server.judging.strike(first_case(admin)))
    for reader in [copy cast.ann, copy cast.eve, admin] { expect found_by(reader, "pills") == [] }
    expect found_by(cast.eve, "two") == ["The Tale, 2: Two."]
  })
}

test "writing in a story brings it to the top, but claiming it doesn't" {
  play(() => {
    (ann, bo) = (joined("ann"), joined("bo"))
    (first, second, _) = (started(4, "Round 1"), started(4, "Round 2"), started(4, "Round 3"))
    wait(1m)
    add_passage(ann, first, "Go.")
    bo.send(Server.turns.claim_story(second))
    expect found_by(bo, "round") == ["Round 1", "Round 3", "Round 2"]
  })
}

test "the server refuses a visitor, a blank search and one of over 80 characters" {
  play(() => {
    (_, ann) = (started(4), joined("ann"))
    expect anonymous().send(Server.search.find("key")) fails e and e.kind is :signed_out
    expect found_by(ann, "🧵".repeat(80)) == []
    for text in ["", " ", "\u{A0}", "k".repeat(81)] {
      reply = ann.post("/_calls/search/find", "\{\"text\":\"{text}\"}")
      expect reply.status() == 400 and reply.contains("Search for 1 to 80 characters.")
    }
  })
}
