// What moderators do about reported passages. A function whose name ends in `_as` is the body of
// the mutation above it. fair_play.tests calls those, since a test can't make a Staff.
import calls
import server/backend { Staff, Tx }
import server/members { Members }
import ./access
import ./moderation { Account, account_of }
import ./refusal { Refusal }
import ./secrets { may_read_reported, saved_words }
import ./state { Case, database, Reason, State }

// Names the reports that a moderator was shown. The page passes it back with a request, which is
// refused if those have been closed since.
pub data CaseKey { story_id: Text, number: Int, case_id: Text }

pub data ListedReport { reporter: Account, reason: Reason }

pub data ListedCase {
  key: CaseKey,
  title: Text,
  author: Account,
  opened_at: Moment,
  reports: List<ListedReport>,
  is_finished: Bool,
  is_shown: Bool,
}

pub data Words { text: Text, thread: Text? }

export query waiting(staff: Staff, db: State) -> Int {
  claim never uses access.passage_text
  claim never uses access.thread_text
  claim never uses access.reported_words

  access.cases_to_judge(db, staff).size
}

// The one that has waited longest comes first. A query that takes `db` can't read the accounts.
export query list(staff: Staff) -> List<ListedCase> {
  // privacy.stet's proof only reaches `listed_cases`.
  claim never uses access.passage_text
  claim never uses access.thread_text
  claim never uses access.reported_words

  listed_cases(staff, database.state(), database.members())
    .sorted_by(listed => (listed.opened_at, listed.key.case_id[..]))
}

pub fn listed_cases(staff: Staff, db: State, accounts: Members) -> List<ListedCase> {
  access.cases_to_judge(db, staff).map((((story_id, number), case)) => {
    story = db.stories.get(story_id) else panic("a case goes with its story")
    author_id = story.author_of(number) else panic("a case goes with its passage")
    ListedCase {
      key: CaseKey { story_id, number, case_id: case.id },
      title: story.title,
      author: account_of(db, accounts, author_id),
      opened_at: case.opened_at,
      reports: case.reports.map(report => ListedReport {
        reporter: account_of(db, accounts, report.reporter_id),
        reason: report.reason,
      }),
      is_finished: story.is_finished(),
      is_shown: case.shown_to.has(staff.id),
    }
  })
}

// The words come from the query below. A mutation's reply is kept for repeats of its call, and so
// would outlast the report.
export mutation show_words(_: Staff, edit db: State, edit tx: Tx, key: CaseKey) {
  spec is_holder = (old db.stories).row(key.story_id)?.hold?.writer_id == old tx.user_id
  claim succeeds == (is_open_to(old db, old tx.user_id, key) and not is_holder)
  claim if succeeds {
    db.cases.row((key.story_id, key.number)) is some(case) and case.shown_to.has(old tx.user_id)
  } else {
    identical(db, old db)
  }

  claim identical(db, State { ..old db, cases: db.cases, peeked: db.peeked })
  claim db.cases.differs_only_at(old db.cases, (key.story_id, key.number))
  claim db.peeked.differs_only_at(old db.peeked, (key.story_id, old tx.user_id))

  show_words_as(edit db, tx.user_id, key, tx.now)
}

pub fn show_words_as(edit db: State, moderator_id: Str, key: CaseKey, now: Moment) {
  var case = open_case(db, moderator_id, key)
  if not access.may_peek(db, moderator_id, key.story_id) { fail Refusal.holds_reported.for_page() }
  if not case.shown_to.has(moderator_id) { case.shown_to.push(moderator_id) }
  db.cases.put((key.story_id, key.number), case)
  db.peeked.put((key.story_id, moderator_id), now)
}

export query words(staff: Staff, db: State, id: Text, number: Int) -> Words? {
  claim succeeds
    and if may_read_reported(db, staff.id, id, number) {
      result?.text == saved_words(db, id, number)?.text
        and result?.thread == saved_words(db, id, number)?.thread
    } else {
      result is none
    }

  passage = try access.reported_words(db, staff, id, number)
  Words { text: passage.text, thread: passage.thread }
}

export mutation dismiss(_: Staff, edit db: State, edit tx: Tx, key: CaseKey) {
  claim succeeds == is_open_to(old db, old tx.user_id, key)
  claim if succeeds {
    db.cases.row((key.story_id, key.number)) is none
  } else {
    identical(db, old db)
  }

  claim identical(db, State { ..old db, cases: db.cases })
  claim db.cases.differs_only_at(old db.cases, (key.story_id, key.number))

  _ = open_case(db, tx.user_id, key)
  db.cases.remove((key.story_id, key.number))
}

export mutation strike(_: Staff, edit db: State, edit tx: Tx, key: CaseKey) {
  claim succeeds == is_open_to(old db, old tx.user_id, key)
  claim if succeeds {
    db.stories.row(key.story_id) is some(now)
      and now.turn(key.number)?.is_struck != false
      and db.cases.row((key.story_id, key.number)) is none
      and every writer_id: Text {
        db.applause.row((key.story_id, key.number, writer_id)) is none
      }
  } else {
    identical(db, old db)
  }

  // State.rules lets no other claim be forgotten.
  claim if (old db.stories).row(key.story_id) is some(was)
      and db.stories.row(key.story_id) is some(now)
      and now.turns.size < was.turns.size {
    every writer_id: Text {
      every number in db.passages_claimed(key.story_id, writer_id) { number <= now.turns.size + 1 }
    }
  }

  claim db.stories.differs_only_at(old db.stories, key.story_id)
  claim db.cases.differs_only_at(old db.cases, (key.story_id, key.number))
  claim identical(db.forgiven, old db.forgiven)

  strike_as(edit db, tx.user_id, key)
}

pub fn strike_as(edit db: State, moderator_id: Str, key: CaseKey) {
  _ = open_case(db, moderator_id, key)
  (id, number) = (key.story_id, key.number)
  var story = db.stories.get(id) else panic("a case goes with its story")
  written = story.turns.size
  story.strike(number)
  if story.turns.size < written {
    remove_passages(edit db, id, story.next_number(), written)
    forget_claims_after(edit db, id, story.next_number())
  }

  _ = db.applause.remove_range(:under((id, number)))
  db.cases.remove((id, number))
  db.stories.put(id, story)
}

// Their reporters are forgotten too, and so may report whatever is written in their place.
fn remove_passages(edit db: State, id: Str, first: Int, last: Int) {
  claim identical(db, State { ..old db, passages: db.passages, reported: db.reported })
  claim every key: (Text, Int) {
    if key.0 == id and first <= key.1 <= last {
      db.passages.row(key) is none
    } else {
      identical(db.passages.row(key), (old db.passages).row(key))
    }
  }

  claim every key: (Text, Int, Text) {
    db.reported.row(key)
      == if key.0 == id and first <= key.1 <= last { none } else { (old db.reported).row(key) }
  }

  for number in first..=last {
    invariant every key: (Text, Int) {
      if key.0 == id and first <= key.1 < number {
        db.passages.row(key) is none
      } else {
        identical(db.passages.row(key), (old db.passages).row(key))
      }
    }

    invariant every key: (Text, Int, Text) {
      db.reported.row(key)
        == if key.0 == id and first <= key.1 < number { none } else { (old db.reported).row(key) }
    }

    db.passages.remove((id, number))
    _ = db.reported.remove_range(:under((id, number)))
  }
}

fn forget_claims_after(edit db: State, id: Str, next: Int) {
  claim identical(db, State { ..old db, claimed: db.claimed })
  claim every writer_id: Text {
    every number in db.passages_claimed(id, writer_id) { number <= next }
  }

  claim every key: (Text, Text) {
    was = (old db.claimed).row(key)
    db.claimed.row(key) == if key.0 == id { claims_up_to(was, next) } else { was }
  }

  keys = db.claimed.keys_in(:under(id))
  for done, key in keys {
    invariant every other: (Text, Text) {
      was = (old db.claimed).row(other)
      db.claimed.row(other) == if keys[..done].has(other) { claims_up_to(was, next) } else { was }
    }

    _ = db.claimed.update(key, numbers => numbers.retain(number => number <= next))
  }
}

spec fn claims_up_to(claimed: List<Int>?, last: Int) -> List<Int>? {
  (try claimed).filter(number => number <= last)
}

// The author is refused first, or the refusal would tell them whether there's a report.
fn open_case(db: State, moderator_id: Str, key: CaseKey) -> Case {
  if not access.may_judge(db, moderator_id, key.story_id, key.number) {
    fail calls.forbidden("Only another moderator can judge your own passage.")
  }

  if db.cases.get((key.story_id, key.number)) is some(case) and case.id == key.case_id {
    return case
  }

  fail Refusal.no_open_report.for_page()
}

spec fn is_open_to(db: State, moderator_id: Str, key: CaseKey) -> Bool {
  db.cases.row((key.story_id, key.number))?.id == key.case_id
    and db.stories.row(key.story_id)?.author_of(key.number) != moderator_id
}
