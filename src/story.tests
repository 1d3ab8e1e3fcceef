const start = Moment.epoch()

pub fn new_story(length: Length, title: Title = "The Key") -> Story {
  Story(title, length, :steady, start)
}

// Has a writer claim the story and write its next passage.
pub fn take_turn(edit story: Story, writer_id: Str, opens: Bool = false, resolves: Int? = none) {
  var next = copy story
  next.give_to(writer_id, History {}, start)
  next.add(Turn { author_id: writer_id, written_at: start, opens, resolves })
  story = next
}

// For a test that needs turns which only a longer story would have accepted.
pub fn cut_to(story: Story, length: Length) -> Story { Story { ..story, length } }

test "a held story can be taken over once the time is up, and no sooner" {
  var story = new_story(4)
  story.give_to("ann", History {}, start)
  expect story.give_to("bo", History {}, start + 1h - 1ms) fails Refusal.held
  expect story.give_to("ann", History {}, start + 2h) fails Refusal.already_yours
  story.give_to("bo", History {}, start + 1h)
  expect story.hold == Hold { writer_id: "bo", until: start + 2h }
}

test "a turn lasts as long as its pace's label says" {
  expect Pace.all.map(pace => "{pace.label}: {pace.duration.ms() / 60_000}")
    == ["15 minutes: 15", "1 hour: 60", "1 day: 1440"]
}

test "nobody writes twice in a row, but two writers can take turns to the end" {
  var story = new_story(3)
  take_turn(edit story, "ann")
  expect take_turn(edit story, "ann") fails Refusal.wrote_last
  take_turn(edit story, "bo")
  take_turn(edit story, "ann")
  expect take_turn(edit story, "bo") fails Refusal.finished
}

test "the threads tighten as the ending nears" {
  var story = new_story(5)
  take_turn(edit story, "ann", opens: true)
  take_turn(edit story, "bo", opens: true)

  // Two threads are open and three passages are left, so a new one has to replace an old one.
  expect take_turn(edit story, "cy", opens: true) fails Refusal.no_room_for_thread
  take_turn(edit story, "cy", opens: true, resolves: 2)
  expect story.open_threads == [1, 3]

  expect take_turn(edit story, "ann") fails Refusal.must_resolve_oldest
  expect take_turn(edit story, "ann", resolves: 3) fails Refusal.must_resolve_oldest
  expect take_turn(edit story, "ann", opens: true, resolves: 1) fails Refusal.no_room_for_thread
  take_turn(edit story, "ann", resolves: 1)
  take_turn(edit story, "bo", resolves: 3)
  expect story.is_finished() and story.open_threads.is_empty()
}

test "a passage can't resolve its own thread, a resolved one, or one that never was" {
  var story = new_story(9)
  take_turn(edit story, "ann", opens: true)
  take_turn(edit story, "bo", resolves: 1)
  expect take_turn(
    edit story,
    "ann",
    opens: true,
    resolves: each(-1, 0, 1, 2, 3),
  ) fails Refusal.thread_not_open
}

test "a struck thread's id doesn't resolve the thread that has taken its number" {
  var story = new_story(6)
  take_turn(edit story, "eve", opens: true)
  struck_id = story.thread_id(1)
  story.strike(1)
  story.give_to("ann", History {}, start)
  story.add(Turn { author_id: "ann", written_at: start + 1ms, opens: true, resolves: none })
  story.give_to("bo", History {}, start)
  turn = Turn { author_id: "bo", written_at: start + 2ms, opens: false, resolves: 1 }
  expect story.add(turn, struck_id) fails Refusal.thread_not_open
  story.add(turn, story.thread_id(1))
  expect story.open_threads.is_empty()
}

test "the last passage can't open a thread" {
  var story = new_story(2)
  take_turn(edit story, "ann")
  expect take_turn(edit story, "bo", opens: true) fails Refusal.no_room_for_thread
}

test "whatever the writers try, the story ends with each thread resolved once" (
  length: Length,
  attempts: List<(Bool, u8?)>,
) {
  var story = new_story(length)
  for (opens, pick) in attempts {
    resolves = pick.map(n => Int(n) % story.next_number())
    take_turn(edit story, "writer {story.next_number()}", opens, resolves) catch _ {}
  }

  while not story.is_finished() {
    take_turn(edit story, "writer {story.next_number()}", resolves: story.open_threads.first())
  }

  for i, turn in story.turns {
    expect story.turns.count(other => other.resolves == i + 1) == if turn.opens { 1 } else { 0 }
  }
}

// ## Striking

test "threads that were resolved by passages that are taken back reopen in their old order" {
  var story = new_story(12)
  for writer_id in ["ann", "bo", "cy", "di"] { take_turn(edit story, writer_id, opens: true) }
  take_turn(edit story, "eve", resolves: 1)
  take_turn(edit story, "flo", resolves: 4)
  take_turn(edit story, "eve", opens: true, resolves: 2)
  story.give_to("ann", History {}, start)
  for number in [4, 6] { story.strike(number) }
  expect story.turns.size == 7 and story.open_threads == [3, 7] and story.is_held_by("ann")
  story.strike(7)
  expect story.turns.size == 5 and story.open_threads == [2, 3] and story.hold is none
  story.strike(5)
  expect story.turns.size == 3 and story.open_threads == [1, 2, 3]
}

type Step = write(opens: Bool, pick: u8?) | strike_last | strike_any(pick: u8)

// Works the open threads out afresh from the turns.
fn loose_ends(turns: [Turn]) -> List<Int> {
  var open = List<Int>()
  for i, turn in turns {
    is_resolved = turns.any(other => other.resolves == i + 1)
    if turn.opens and not turn.is_struck and not is_resolved { open.push(i + 1) }
  }

  open
}

test "whatever is written and struck, the story matches a plain list of turns, and can be finished" (
  length: Length,
  steps: List<Step>,
) {
  var story = new_story(length), expected = List<Turn>()

  // The extra passages keep the strikes from emptying the story.
  for step in steps.flat_map(step => [Step.write(opens: true, pick: 1), step]) {
    match step {
      :write(opens, pick) => {
        resolves = if pick is some(n) { story.open_threads.get(Int(n) % 3) } else { none }
        author_id = "writer {expected.size}"
        take_turn(edit story, author_id, opens, resolves) catch _ { continue }
        expected.push(Turn { author_id, written_at: start, opens, resolves })
      }
      else => if not expected.is_empty() {
        index = if step is :strike_any(pick) {
          Int(pick) % expected.size
        } else {
          expected.size - 1
        }

        story.strike(index + 1)
        expected[index].is_struck = true
        last_kept = expected.find_last_where(turn => not turn.is_struck) else -1
        if expected.size < length { expected.truncate(last_kept + 1) }
      }
    }

    expect story.turns == expected and story.open_threads == loose_ends(expected)
  }

  while not story.is_finished() {
    take_turn(edit story, "writer {story.turns.size}", resolves: story.open_threads.first())
  }

  expect loose_ends(story.turns).is_empty()
}
