const start = Moment.epoch()

pub fn new_story(length: Length, title: Title = "The Key") -> Story {
  Story(title, length, :steady, start)
}

// Has a writer claim the story and write its next passage.
pub fn take_turn(edit story: Story, writer_id: Str, opens: Bool = false, resolves: Int? = none) {
  var next = copy story
  next.give_to(writer_id, History {}, start)
  next.add(Turn { author_id: writer_id, written_at: start, opens, resolves })
  story = next
}

// For a test that needs turns which only a longer story would have accepted.
pub fn cut_to(story: Story, length: Length) -> Story { Story { ..story, length } }

test "a held story can be taken over once the time is up, and no sooner" {
  var story = new_story(4)
  story.give_to("ann", History {}, start)
  expect story.give_to("bo", History {}, start + 1h - 1ms) fails Refusal.held
  expect story.give_to("ann", History {}, start + 2h) fails Refusal.already_yours
  story.give_to("bo", History {}, start + 1h)
  expect story.hold == Hold { writer_id: "bo", until: start + 2h }
}

test "a turn lasts as long as its pace's label says" {
  expect Pace.all.map(pace => "{pace.label}: {pace.duration.ms() / 60_000}")
    == ["15 minutes: 15", "1 hour: 60", "1 day: 1440"]
}

test "nobody writes twice in a row, but two writers can take turns to the end" {
  var story = new_story(3)
  take_turn(edit story, "ann")
  expect take_turn(edit story, "ann") fails Refusal.wrote_last
  take_turn(edit story, "bo")
  take_turn(edit story, "ann")
  expect take_turn(edit story, "bo") fails Refusal.finished
}

test "the threads tighten as the ending nears" {
  var story = new_story(5)
  take_turn(edit story, "ann", opens: true)
  take_turn(edit story, "bo", opens: true)

  // Two threads are open and three passages are left, so a new one has to replace an old one.
  expect take_turn(edit story, "cy", opens: true) fails Refusal.no_room_for_thread
  take_turn(edit story, "cy", opens: true, resolves: 2)
  expect story.open_threads == [1, 3]

  expect take_turn(edit story, "ann") fails Refusal.must_resolve_oldest
  expect take_turn(edit story, "ann", resolves: 3) fails Refusal.must_resolve_oldest
  expect take_turn(edit story, "ann", opens: true, resolves: 1) fails Refusal.no_room_for_thread
  take_turn(edit story, "ann", resolves: 1)
  take_turn(edit story, "bo", resolves: 3)
  expect story.is_finished() and story.open_threads.is_empty()
}

test "a passage can't resolve its own thread, a resolved one, or one that never was" {
  var story = new_story(9)
  take_turn(edit story, "ann", opens: true)
  take_turn(edit story, "bo", resolves: 1)
  expect take_turn(
    edit story,
    "ann",
    opens: true,
    resolves: each(-1, 0, 1, 2, 3),
  ) fails Refusal.thread_not_open
}

test "the last passage can't open a thread" {
  var story = new_story(2)
  take_turn(edit story, "ann")
  expect take_turn(edit story, "bo", opens: true) fails Refusal.no_room_for_thread
}

test "whatever the writers try, the story ends with each thread resolved once" (
  length: Length,
  attempts: List<(Bool, u8?)>,
) {
  var story = new_story(length)
  for (opens, pick) in attempts {
    resolves = pick.map(n => Int(n) % story.next_number())
    take_turn(edit story, "writer {story.next_number()}", opens, resolves) catch _ {}
  }

  while not story.is_finished() {
    take_turn(edit story, "writer {story.next_number()}", resolves: story.open_threads.first())
  }

  for i, turn in story.turns {
    expect story.turns.count(other => other.resolves == i + 1) == if turn.opens { 1 } else { 0 }
  }
}
