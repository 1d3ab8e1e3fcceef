// Who may read what, as NOTES.md has it. The claims on access.stet and on the queries are written
// in these terms. Nothing here is built, or calls the code that it judges.
import server/private_rows { Private }
import ./state { Passage, State }
import ./story { Story }

pub spec fn may_read_tale(db: State, writer_id: Str, id: Str) -> Bool {
  db.stories.row(id) is some(told)
    and told.turns.size == told.length
    and any turn in told.turns { turn.author_id == writer_id }
}

pub spec fn may_read_passage(db: State, writer_id: Str, id: Str, number: Int) -> Bool {
  db.stories.row(id) is some(told)
    and not is_struck(told, number)
    and (wrote(told, writer_id, number)
      or may_read_tale(db, writer_id, id)
      or (told.hold?.writer_id == writer_id and number == told.turns.size))
}

pub spec fn may_read_thread(db: State, writer_id: Str, id: Str, number: Int) -> Bool {
  db.stories.row(id) is some(told)
    and not is_struck(told, number)
    and (wrote(told, writer_id, number)
      or may_read_tale(db, writer_id, id)
      or (told.hold?.writer_id == writer_id and told.open_threads.has(number)))
}

pub spec fn may_read_reported(db: State, moderator_id: Str, id: Str, number: Int) -> Bool {
  db.stories.row(id) is some(told)
    and not is_struck(told, number)
    and db.cases.row((id, number)) is some(case)
    and case.shown_to.has(moderator_id)
}

spec fn is_struck(told: Story, number: Int) -> Bool {
  1 <= number <= told.turns.size and told.turns[number - 1].is_struck
}

spec fn wrote(told: Story, writer_id: Str, number: Int) -> Bool {
  1 <= number <= told.turns.size and told.turns[number - 1].author_id == writer_id
}

// What was saved for a passage, whoever may read it.
pub spec fn saved_words(db: State, id: Str, number: Int) -> Passage? {
  words_in(try db.passages.row((id, number)))
}

pub spec fn words_in(stored: Private<Passage>) -> Passage? {
  stored.read(private_rows.read_as(stored.owner))
}
