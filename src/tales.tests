import test_tabs { BoundingBox, BrowserTab, css, open_tab }
import server/scenarios { TestClient, becomes_true, kill, start, wait }
import ./main { play }
import ./turns
import ./helpers/accounts { join_by_form, joined, sign_in_by_form, signed_in }
import ./helpers/moves { add_passage, started }

with scenarios, test_tabs

// The second thread is resolved before the first.
fn write_tale(ann: TestClient, bo: TestClient) -> Text {
  id = started(5)
  add_passage(bo, id, "One.", opens: "The key")
  add_passage(ann, id, "Two.", opens: "The dog")
  add_passage(bo, id, "Three.", opens: "The boat", resolves: 2)
  add_passage(ann, id, "Four.", resolves: 1)
  add_passage(bo, id, "Five.", resolves: 3)
  id
}

test "the short tale in README.md plays as it's told there" {
  play(() => {
    first = open_tab("/")
    sign_in_by_form(first, "admin", "a-password")
    first.click("Start a story")
    first.type("Title", "The Lighthouse")
    first.type("Passages", "2")
    first.click("Start")
    first.click("Claim The Lighthouse")
    first.type("Your passage", "Mara found the lamp room locked.")
    first.type("Open a thread", "The missing key")
    first.click("Pass it on")

    second = open_tab("/", browser: "private")
    join_by_form(second, "Ann")
    second.click("Claim The Lighthouse")
    expect second.is_checked("The missing key")
    second.type("Your ending", "The key was in her pocket all along.")
    second.click("Finish the tale")
    expect becomes_true(10s, () => first.is_visible("Unfold the whole tale"))
    first.click("Unfold the whole tale")
    for tab in [first, second] {
      expect tab.texts(css("h1, .byline, .passage .prose, figure strong")) == [
        "The Lighthouse", "By Admin and Ann",
        "Mara found the lamp room locked.", "The key was in her pocket all along.",
        "The missing key",
      ]
    }
  })
}

test "each author reads the whole tale, with who wrote what, even after a restart" {
  play(() => {
    (ann, bo) = (joined("ann"), joined("bo"))
    id = write_tale(ann, bo)
    kill()
    start([])
    for author in [ann, bo] {
      tab = author.open_tab("/stories/{id}")
      tab.click("Unfold the whole tale")
      expect tab.is_visible("By bo and ann")
      expect tab.texts(css(".passage .prose")) == ["One.", "Two.", "Three.", "Four.", "Five."]
      expect tab.texts(css(".margin p")) == [
        "1. bo", "Opens: The key",
        "2. ann", "Opens: The dog",
        "3. bo", "Resolves: The dog", "Opens: The boat",
        "4. ann", "Resolves: The key",
        "5. bo", "Resolves: The boat",
      ]
    }
  })
}

test "the last writer is taken to the tale, and it's new to the others until they open it" {
  play(() => {
    (id, ann) = (started(2), joined("ann"))
    add_passage(ann, id, "One.")
    (lobby, last) = (ann.open_tab("/"), joined("bo").open_tab("/"))
    last.click("Claim The Key")
    last.type("Your ending", "Two.")
    last.click("Finish the tale")
    expect last.address() == "/tales/{id}"

    expect becomes_true(10s, () => lobby.is_visible("1 new"))
    expect lobby.count(css(".story-card")) == 0
    lobby.click("See how it turned out")
    lobby.click("Stories")
    expect not lobby.is_visible("1 new") and lobby.count(css("#just-finished")) == 0
  })
}

test "the shelf has only a writer's own finished tales, the last to be finished first" {
  play(() => {
    (ann, bo, cy) = (joined("ann"), joined("bo"), joined("cy"))
    (slow, theirs) = (started(2, "Slow"), started(2, "Theirs"))
    add_passage(ann, slow, "Slowly.")
    add_passage(ann, started(2, "Unfinished"), "One.")
    expect ann.open_tab("/tales").count(css(".empty")) == 1
    _ = write_tale(ann, bo)
    add_passage(bo, theirs, "One.")
    add_passage(cy, theirs, "Two.")
    wait(24h)
    add_passage(cy, slow, "Two.")

    ann.send(Server.tales.mark_opened(slow))
    tab = ann.open_tab("/tales")
    expect tab.texts(css(".cards footer")).map(text => text.contains("New")) == [false, true]
    expect tab.texts(css(".cards h2")) == ["Slow", "The Key"]
    expect tab.texts(css(".cards p")) == ["By ann and cy", "Slowly.", "By bo and ann", "One."]
    expect tab.texts(css(".cards small")) == ["Finished Mar 2, 2027", "Finished Mar 1, 2027"]
  })
}

test "a cover has the first passage with single spaces, cut to 150 characters" {
  play(() => {
    (first, opening) = each(
      (Text("It  was\n\na dark night."), Text("It was a dark night.")),
      ("a".repeat(150), "a".repeat(150)),
      ("a".repeat(151), "{"a".repeat(149)}…"),
    )
    (id, ann) = (started(2), joined("ann"))
    add_passage(ann, id, first)
    add_passage(joined("bo"), id, "Two.")
    expect ann.send(Server.tales.shelf())[0].opening == opening
    expect ann.open_tab("/tales").texts(css(".opening")) == [opening]
  })
}

test "nobody reads a tale early, and not even the moderator reads one that isn't theirs" {
  play(() => {
    (ann, admin, unfinished) = (joined("ann"), signed_in("admin"), started(2))
    add_passage(ann, unfinished, "One.")
    expect ann.open_tab("/tales/{unfinished}")
      .is_visible("No peeking! That tale isn't finished yet.")

    id = write_tale(ann, joined("bo"))
    expect admin.open_tab("/tales/{id}").is_visible("Only its authors can read that tale.")
    expect not admin.open_tab("/stories/{id}").is_visible("Unfold the whole tale")
    expect admin.send(Server.turns.claim_story(id)) fails e and e.code == "finished"
  })
}

test "the weave joins the two ends of each thread, oldest first" {
  play(() => {
    ann = joined("ann")
    tab = ann.open_tab("/tales/{write_tale(ann, joined("bo"))}")
    expect tab.texts(css("figure strong")) == ["The key", "The dog", "The boat"]
    expect tab.texts(css("figure small")) == [
      "From passage 1 to passage 4",
      "From passage 2 to passage 3",
      "From passage 3 to passage 5",
    ]

    // The passages are drawn at 30, 90, 150, 210 and 270.
    expect tab.texts(css("figure text")) == ["1", "2", "3", "4", "5"]
    expect tab.attribute(css("figure text", text: "4"), "x") == "210"
    expect tab.attribute(css("path.yarn-1"), "d") == "M 30 0 A 90 68 0 0 1 210 0"
    expect tab.attribute(css("path.yarn-3"), "d") == "M 150 0 A 60 54 0 0 1 270 0"
  })
}

test "an author downloads the tale as text" {
  play(() => {
    ann = joined("ann")
    tab = ann.open_tab("/tales/{write_tale(ann, joined("bo"))}")
    tab.click("Download")
    file = tab.downloads()[0]
    expect file.name == "The Key.txt"
    expect file.text() == "The Key\nBy bo and ann\n\nOne.\n\nTwo.\n\nThree.\n\nFour.\n\nFive.\n"
  })
}

test "authors applaud each other's passages, once each, and can take it back" {
  play(() => {
    (id, ann, bo, cy) = (started(3), joined("ann"), joined("bo"), joined("cy"))
    add_passage(ann, id, "One.")
    add_passage(bo, id, "Two.")
    applauding = Server.tales.set_applause(id, 1, true)
    expect bo.send(applauding) fails e and e.message.contains("isn't finished")
    add_passage(cy, id, "Three.")
    expect ann.send(applauding) fails e and e.message.contains("someone else wrote")
    expect joined("di").send(applauding) fails e and e.message.contains("Only its authors")
    expect bo.send(Server.tales.set_applause(id, 4, true)) fails e and e.kind is :forbidden

    bo.send(applauding)
    bo.send(applauding)
    tab = cy.open_tab("/tales/{id}")
    tab.click("Applaud passage 1, 1 so far")
    expect tab.texts(css(".applause")) == ["2", ""]
    tab.click("Applaud passage 1, 2 so far")
    expect ann.open_tab("/tales/{id}").is_disabled("Applaud passage 1, 1 so far")
  })
}

test "a new pen name shows on the tales that its owner has already written" {
  play(() => {
    (ann, bo) = (joined("ann"), joined("bo"))
    (id, tab) = (write_tale(ann, bo), ann.open_tab("/account"))
    tab.type("Pen name", "A. Nonymous")
    tab.click("Change name")
    expect bo.open_tab("/tales/{id}").is_visible("By bo and A. Nonymous")
  })
}

// ## On paper

// A thread runs over each `span` passages in turn.
fn write_woven_tale(ann: TestClient, bo: TestClient, length: Int, span: Int) -> Text {
  id = started(length)
  for number in 1..=length {
    opens = if (number - 1) % span == 0 and number + span - 1 <= length { "A thread" } else { "" }
    resolves = if number % span == 0 { some(number - span + 1) } else { none }
    add_passage(if number % 2 == 0 { ann } else { bo }, id, "More.", opens, resolves)
  }

  id
}

// In pixels, A4 with margins of an inch, and Letter with Chromium's own.
const page_widths = [602, 739]

fn expect_whole_on_paper(tab: BrowserTab, length: Int, thread_count: Int) {
  tab.set_printing(true)
  for width in page_widths {
    tab.resize(width, 900)
    expect not tab.overflows_horizontally(css(".loom, html"))
    frame = tab.bounding_box(css(".loom"))
    (passages, threads) =
      (tab.bounding_boxes(css(".loom circle")), tab.bounding_boxes(css(".loom path")))
    expect passages.size == length and threads.size == thread_count
    numbers = tab.bounding_boxes(css(".loom text"))
    for part in passages + threads + numbers { expect is_inside(part, frame) }

    // Each number is in line with its passage, apart from the next, and about 9 points high or
    // more.
    labels = tab.texts(css(".loom text")).filter_map(text => text.to_int())
    expect labels.first() == 1 and labels.last() == length
    for index, box in numbers {
      expect (middle_of(box) - middle_of(passages[labels[index] - 1])).abs() < 1.0
      expect box.height >= 12.0 and numbers.count(other => other.overlaps(box)) == 1
    }
  }
}

fn middle_of(box: BoundingBox) -> F64 { box.x + box.width / 2.0 }

fn is_inside(part: BoundingBox, frame: BoundingBox) -> Bool {
  frame.x <= part.x
    and part.x + part.width <= frame.x + frame.width
    and frame.y <= part.y
    and part.y + part.height <= frame.y + frame.height
}

test "a long tale's picture is whole on paper" {
  set_time_limit(2m)
  play(() => {
    (ann, (length, span)) = (joined("ann"), each((40, 4), (40, 40), (22, 4)))
    tab = ann.open_tab("/tales/{write_woven_tale(ann, joined("bo"), length, span)}")
    expect_whole_on_paper(tab, length, length / span)
  })
}

test "a tale of any length has a whole picture on paper, with numbers that can be read" {
  set_time_limit(10m)
  play(() => {
    (ann, length) = (joined("ann"), each(2..=40))
    tab = ann.open_tab("/tales/{write_woven_tale(ann, joined("bo"), length, length)}")
    expect_whole_on_paper(tab, length, 1)
  })
}

test "on paper, a tale of over 12 passages numbers just its ends and every fifth passage" {
  set_time_limit(2m)
  play(() => {
    (length, numbers) = each(
      (12, "1 2 3 4 5 6 7 8 9 10 11 12"),
      (13, "1 5 10 13"),
      (16, "1 5 10 16"),
      (17, "1 5 10 15 17"),
    )
    ann = joined("ann")
    tab = ann.open_tab("/tales/{write_woven_tale(ann, joined("bo"), length, length)}")
    tab.set_printing(true)
    expect tab.texts(css(".loom text")).join(" ") == numbers
  })
}

test "on a screen, a long tale's picture scrolls, and has each number in its circle" {
  play(() => {
    ann = joined("ann")
    tab = ann.open_tab("/tales/{write_woven_tale(ann, joined("bo"), 40, 4)}")
    expect tab.overflows_horizontally(css(".loom"))
    expect tab.texts(css(".loom text")) == List.filled_by(40, index => "{index + 1}")
    circles = tab.bounding_boxes(css(".loom circle"))
    for index, box in tab.bounding_boxes(css(".loom text")) {
      expect is_inside(box, circles[index])
    }
  })
}
