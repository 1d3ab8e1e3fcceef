// What one change may do to a story. state.stet holds every mutation to these. What's true of a
// story at rest is claimed on its type, in story.stet.
import ./state { Case }
import ./story { History, Hold, Story, Turn }

pub fn keeps_plan(was: Story, now: Story) -> Bool {
  now.title == was.title and now.length == was.length and now.pace == was.pace
}

// A moderator may free a story, but has no more right than anyone else to take it over.
pub fn respects_hold(
  was: Story,
  now: Story,
  user_id: Str,
  is_moderator: Bool,
  time: Moment,
) -> Bool {
  held = was.hold else return true
  now.hold == was.hold
    or held.writer_id == user_id
    or (held.until <= time and now.hold?.writer_id == user_id)
    or (is_moderator and now.hold is none)
}

pub fn has_new_holder(old_hold: Hold?, now: Story) -> Bool {
  now.hold is some(held) and old_hold?.writer_id != held.writer_id
}

// A deadline is set when the story changes hands, and stays put while that writer holds it. Only
// their first claim on a passage gives them any time.
pub fn gives_one_turn(old_hold: Hold?, now: Story, claimed: [Int], time: Moment) -> Bool {
  held = now.hold else return true
  if old_hold?.writer_id == held.writer_id { return old_hold?.until == held.until }
  held.until == if claimed.has(now.turns.size + 1) { time } else { time + now.pace.duration }
}

// Only the turns that were already missed are forgiven, so chances can't be saved up.
pub fn gives_one_chance(story: Story, writer_id: Str, was: History, forgiven: Int) -> Bool {
  story.turns.size < story.length
    and story.shuts_out(writer_id, was)
    and forgiven == story.missed_turns(writer_id, was)
}

// Other rules say who may strike a turn or take one back.
pub fn only_holder_adds(was: Story, now: Story, user_id: Str) -> Bool {
  if now.turns.size <= was.turns.size {
    return every i in 0..now.turns.size {
      now.turns[i] == was.turns[i] or now.turns[i] == Turn { ..was.turns[i], is_struck: true }
    }
  }

  now.turns.size == was.turns.size + 1
    and now.turns[..was.turns.size] == was.turns
    and was.hold?.writer_id == user_id
    and now.turns.last()?.author_id == user_id
    and now.turns.last()?.is_struck == false
}

pub fn resolves_oldest_in_time(was: Story, now: Story) -> Bool {
  is_compulsory = was.open_threads.size == was.length - was.turns.size
  added = now.turns.get(was.turns.size) else return true
  not is_compulsory or added.resolves == was.open_threads.first()
}

// Whether this writer shares a finished tale with the author of one of its passages.
pub fn is_fellow_author(tale: Story, number: Int, writer_id: Str) -> Bool {
  tale.turns.size == tale.length
    and 1 <= number <= tale.turns.size
    and tale.turns[number - 1].author_id != writer_id
    and tale.turns.any(turn => turn.author_id == writer_id)
}

// ## Reports

pub fn is_reportable(story: Story, number: Int, writer_id: Str) -> Bool {
  turn = story.turn(number) else return false
  is_on_desk = story.hold?.writer_id == writer_id
    and (number == story.turns.size or story.open_threads.has(number))
  turn.author_id != writer_id
    and not turn.is_struck
    and (is_on_desk or is_fellow_author(story, number, writer_id))
}

pub fn adds_own_report(was: Case?, now: Case, user_id: Str) -> Bool {
  earlier = was?.reports else []
  now.reports.size == earlier.size + 1
    and now.reports[..earlier.size] == earlier
    and now.reports.last()?.reporter_id == user_id
}

// ## Strikes

// To take back a turn that wasn't struck is to strike it.
pub fn newly_struck(was: Story, now: Story) -> List<Int> {
  claim every number: Int {
    result.has(number)
      == (was.turn(number)?.is_struck == false and now.turn(number)?.is_struck != false)
  }

  var numbers = List<Int>()
  for index, turn in was.turns {
    if not turn.is_struck and now.turns.get(index)?.is_struck != false { numbers.push(index + 1) }
  }

  numbers
}

pub fn takes_back_cleanly(was: Story, now: Story) -> Bool {
  now.turns.size >= was.turns.size or (was.turns.size < was.length and now.hold is none)
}
