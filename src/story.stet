// A story as the game sees it, and the moves that change one. Everyone who is signed in may know
// all that's in these types, since the words themselves are saved elsewhere.
//
// Passages are numbered from 1. Within a story, a thread goes by the number of the passage that
// opened it. But a strike can take that passage back, and hand its number on to another thread. So
// a draft or a request, which may be from before the strike, knows a thread by its `thread_id`.
import server/store
import ../share/threads { Room }
import ./refusal { Refusal }

// A form shows the message that follows each `where`.
pub type Title = Text
  where not it.is_blank() and it.char_count() <= 80, "Enter a title of up to 80 characters."

pub type Length = Int where 2 <= it <= 40, "Choose from 2 to 40 passages."

// How long a writer has for a turn.
pub table Pace | duration: Duration | label: Str {
  brisk        | 15m                | "15 minutes"
  steady       | 1h                 | "1 hour"
  leisurely    | 24h                | "1 day"
}

// A hold doesn't end at `until`. The writer can still finish, unless someone takes it over first.
pub data Hold { writer_id: Text, until: Moment }

// One passage, without its words. If it's struck, the thread that it opened is gone, though `opens`
// and a later turn's `resolves` stay as they were.
pub data Turn {
  author_id: Text,
  written_at: Moment,
  opens: Bool,
  resolves: Int?,
  is_struck: Bool = false,
}

pub type Story {
  pub readonly title: Title,
  pub readonly length: Length,
  pub readonly pace: Pace,
  pub readonly started_at: Moment,
  pub readonly turns: List<Turn> = [],
  pub readonly open_threads: List<Int> = [],
  pub readonly hold: Hold? = none,
}
  // There's a passage left for each open thread. So a story never overruns, and ends with none
  // open.
  claim @turns.size + @open_threads.size <= @length
  // Nobody has written twice in a row, and the holder isn't about to.
  claim every i in 1..@turns.size { @turns[i].author_id != @turns[i - 1].author_id }
  claim if @hold is some(held) {
    @turns.size < @length and @turns.last()?.author_id != held.writer_id
  }
  // An unfinished story never ends in a struck passage.
  claim @turns.size == @length or @turns.last()?.is_struck != true
  // The open threads were really opened, aren't gone, and are listed once each, oldest first.
  claim every thread in @open_threads {
    1 <= thread <= @turns.size and @turns[thread - 1].opens and not @turns[thread - 1].is_struck
  }
  claim every i in 1..@open_threads.size { @open_threads[i - 1] < @open_threads[i] }
  // No thread is forgotten: each is gone, still open, or resolved by a later passage.
  // allow(slow-guard): A story has at most 40 passages.
  claim every i in 0..@turns.size {
    if @turns[i].opens and not @turns[i].is_struck {
      @open_threads.has(i + 1) or any j in i + 1..@turns.size { @turns[j].resolves == i + 1 }
    }
  }
  // A passage resolves only a thread that an earlier one opened, and that thread stays resolved.
  // allow(slow-guard): A story has at most 40 passages.
  claim every i in 0..@turns.size {
    if @turns[i].resolves is some(thread) {
      1 <= thread <= i and @turns[thread - 1].opens and not @open_threads.has(thread)
    }
  }
  // No thread is resolved twice.
  // allow(slow-guard): A story has at most 40 passages.
  claim every i in 0..@turns.size {
    every j in 0..i {
      @turns[i].resolves is none or @turns[i].resolves != @turns[j].resolves
    }
  }

pub Story is store.Row

pub fn Story.new(title: Title, length: Length, pace: Pace, started_at: Moment) -> Story {
  Story { title, length, pace, started_at }
}

pub fn Story.is_finished(self) -> Bool { @turns.size == @length }
pub fn Story.next_number(self) -> Int { @turns.size + 1 }
pub fn Story.is_held_by(self, writer_id: Str) -> Bool { @hold?.writer_id == writer_id }

pub fn Story.last_written_at(self) -> Moment { @turns.last()?.written_at else @started_at }

pub fn Story.turn(self, number: Int) -> Turn? {
  if 1 <= number <= @turns.size { @turns[number - 1] } else { none }
}

pub fn Story.author_of(self, number: Int) -> Text? { @turn(number)?.author_id }
pub fn Story.is_struck(self, number: Int) -> Bool { @turn(number)?.is_struck == true }

pub fn Story.has_author(self, writer_id: Str) -> Bool {
  @turns.any(turn => turn.author_id == writer_id)
}

// Lists each author once, in the order that they joined in.
pub fn Story.author_ids(self) -> List<Text> {
  claim every writer_id: Text { result.has(writer_id) == @has_author(writer_id) }

  var ids = List<Text>()
  for turn in @turns {
    if not ids.has(turn.author_id) { ids.push(turn.author_id) }
  }

  ids
}

// A thread that's opened in a struck one's place has the same number, but was written later.
pub fn Story.thread_id(self, opened_in: Int) -> Text {
  require 1 <= opened_in <= @turns.size

  "{opened_in}-{@turns[opened_in - 1].written_at.ms()}"
}

pub fn Story.room(self) -> Room {
  Room { open_threads: @open_threads.size, passages_left: @length - @turns.size }
}

// ## Claiming

// One writer's past in one story. `claimed` has the passages that they've claimed, and `forgiven`
// is how many turns they had missed when a moderator last let them back in. `has_peeked` says
// that, as a moderator, they were shown a reported passage.
pub data History { claimed: List<Int> = [], forgiven: Int = 0, has_peeked: Bool = false }

// Each claim shows a writer the last passage, so with no limit they could follow the whole story.
const max_missed_turns = 2

fn History.is_too_many(self, missed: Int) -> Bool {
  missed >= max_missed_turns and missed > @forgiven
}

// A turn is missed if someone else wrote the passage that the writer had claimed. The first passage
// doesn't count, as there's nothing to read before it.
pub fn Story.missed_turns(self, writer_id: Str, history: History) -> Int {
  history.claimed.count(number => 2 <= number <= @turns.size and @author_of(number) != writer_id)
}

pub fn Story.shuts_out(self, writer_id: Str, history: History) -> Bool {
  history.is_too_many(@missed_turns(writer_id, history))
}

pub fn Story.is_last_chance(self, writer_id: Str, history: History) -> Bool {
  history.is_too_many(@missed_turns(writer_id, history) + 1)
}

// Returns why this writer can't claim the story, or none if they can.
pub fn Story.claim_refusal(self, writer_id: Str, history: History, now: Moment) -> Refusal? {
  if @is_finished() { return :finished }
  if history.has_peeked { return :has_peeked }
  if @turns.last()?.author_id == writer_id { return :wrote_last }
  if @is_held_by(writer_id) { return :already_yours }
  if @shuts_out(writer_id, history) { return :seen_too_much }
  if @hold is some(held) and now < held.until { return :held }
  none
}

// A second claim on a passage gives no more time, or its writer could keep the others out for ever.
pub fn Story.give_to(edit self, writer_id: Str, history: History, now: Moment) {
  spec is_free = match old @hold {
    some(held) => held.writer_id != writer_id and held.until <= now
    none => true
  }

  claim succeeds
    == (is_free
      and old @turns.size < @length
      and (old @turns).last()?.author_id != writer_id
      and not history.has_peeked
      and not (old self).shuts_out(writer_id, history))
  claim if succeeds {
    @hold == Hold {
      writer_id,
      until: if history.claimed.has(@turns.size + 1) { now } else { now + @pace.duration },
    }
  }

  if @claim_refusal(writer_id, history, now) is some(reason) { fail reason }
  until = if history.claimed.has(@next_number()) { now } else { now + @pace.duration }
  @hold = Hold { writer_id, until }
}

pub fn Story.free(edit self) { @hold = none }

// ## Writing

// Returns why the threads don't allow this of the next passage, or none if they do. If
// `resolves_id` is given, `resolves` has to be that very thread.
fn Story.thread_refusal(self, opens: Bool, resolves: Int?, resolves_id: Text? = none) -> Refusal? {
  if resolves is some(thread) and not @open_threads.has(thread) { return :thread_not_open }
  if resolves_id is not none and resolves_id != resolves.map(thread => @thread_id(thread)) {
    return :thread_not_open
  }

  if @room().must_resolve_oldest() and resolves != @open_threads.first() {
    return :must_resolve_oldest
  }

  if opens and not @room().may_open(also_resolves: resolves is not none) {
    return :no_room_for_thread
  }

  none
}

// Adds the holder's passage, which ends their hold.
pub fn Story.add(edit self, turn: Turn, resolves_id: Text? = none) {
  require not turn.is_struck
  claim succeeds
    == (old @hold?.writer_id == turn.author_id
      and is_fair(old self, turn)
      and resolves_as_meant(old self, turn, resolves_id))
  claim if succeeds {
    @turns == old @turns + [turn] and @hold is none
  } else {
    identical(self, old self)
  }

  // The passage opens and resolves just the threads that it says.
  claim if succeeds {
    every thread: Int {
      @open_threads.has(thread)
        == (((old @open_threads).has(thread) and turn.resolves != thread)
          or (turn.opens and thread == @turns.size))
    }
  }

  if not @is_held_by(turn.author_id) { fail Refusal.not_holder }
  if @thread_refusal(turn.opens, turn.resolves, resolves_id) is some(reason) { fail reason }

  if turn.resolves is some(thread) and @open_threads.find(thread) is some(position) {
    _ = @open_threads.remove(position)
  }

  @turns.push(turn)
  if turn.opens { @open_threads.push(@turns.size) }
  @hold = none
}

// The spec's rules about threads, stated without the code's helpers.
pub spec fn is_fair(story: Story, turn: Turn) -> Bool {
  open = story.open_threads
  left = story.length - story.turns.size
  still_open = if turn.resolves is none { open.size } else { open.size - 1 }

  (if turn.resolves is some(thread) { open.has(thread) })
    and (if open.size == left {
      turn.resolves is some(oldest) and every other in open { oldest <= other }
    })
    and (if turn.opens { still_open + 1 <= left - 1 })
}

pub spec fn resolves_as_meant(story: Story, turn: Turn, resolves_id: Text?) -> Bool {
  if resolves_id is some(meant) {
    any thread in story.open_threads {
      turn.resolves == thread and story.thread_id(thread) == meant
    }
  }
}

// The threads never leave a writer stuck: resolving the oldest, if there is one, is always allowed.
pub proof fn can_always_go_on(story: Story) {
  claim story.thread_refusal(opens: false, resolves: story.open_threads.first()) is none
}

// A reader never reaches the end and wonders what became of the missing key.
pub proof fn ends_with_no_loose_end(story: Story) {
  claim if story.is_finished() {
    every i in 0..story.turns.size {
      if story.turns[i].opens and not story.turns[i].is_struck {
        any j in i + 1..story.turns.size { story.turns[j].resolves == i + 1 }
      }
    }
  }
}

// ## Striking

pub fn Story.strike(edit self, number: Int) {
  require 1 <= number <= @turns.size

  // The turns that stay are as they were, apart from the mark on this one.
  claim @turns.size <= old @turns.size and every i in 0..@turns.size {
    was = (old @turns)[i]
    @turns[i] == Turn { ..was, is_struck: was.is_struck or i + 1 == number }
  }

  // Only struck turns are taken back, and only from an unfinished story. Just that ends a hold.
  claim every i in @turns.size..old @turns.size { (old @turns)[i].is_struck or i + 1 == number }
  claim (@turns.size < old @turns.size) == (number == old @turns.size and number < @length)
  claim @hold == if @turns.size < old @turns.size { none } else { old @hold }

  @turns[number - 1].is_struck = true
  if @open_threads.find(number) is some(position) { _ = @open_threads.remove(position) }
  if @turns.size == @length { return }

  while @turns.last()?.is_struck == true {
    invariant every thread in @open_threads {
      1 <= thread <= @turns.size and @turns[thread - 1].opens and not @turns[thread - 1].is_struck
    }

    if @turns.pop()?.resolves is some(thread) and not @turns[thread - 1].is_struck {
      position = @open_threads.find_where(other => other > thread) else @open_threads.size
      @open_threads.insert(position, thread)
    }

    @hold = none
  }
}
