// Reporting a passage, closing its case, and showing its words to a moderator.
part of state

fn check_reports(change: Change, edit tx: Tx) {
  kept_reports =
    tx.keeps_rule("a writer reports only what they may, and only once", reports_once(change))
  proved require kept_reports

  kept_cases = tx.keeps_rule(
    "a case has the reports that were made, until another moderator closes it",
    cases_are_reported(change),
  )
  proved require kept_cases

  kept_peeks = tx.keeps_rule(
    "only a moderator is shown another's words, and that's recorded",
    peeks_are_noted(change),
  )
  proved require kept_peeks
}

fn reports_once(change: Change) -> Bool {
  Change { before, after, user_id, .. } = change
  after.reported.all_changes(before.reported, (key, was, now) => {
    if now is none { return after.stories.get(key.0)?.turn(key.1) is none }
    was is none
      and key.2 == user_id
      and after.stories.get(key.0) is some(story)
      and is_reportable(story, key.1, user_id)
  })
}

pub fn is_reportable(story: Story, number: Int, writer_id: Str) -> Bool {
  turn = story.turn(number) else return false
  is_on_desk = story.hold?.writer_id == writer_id
    and (number == story.turns.size or story.open_threads.has(number))
  turn.author_id != writer_id
    and not turn.is_struck
    and (is_on_desk or is_fellow_author(story, number, writer_id))
}

fn cases_are_reported(change: Change) -> Bool {
  Change { before, after, user_id, is_moderator, .. } = change
  after.cases.all_changes(before.cases, (key, was, now) => {
    case = now
      else return is_moderator
        and (not after.stories.has(key.0) or before.stories.get(key.0)?.author_of(key.1) != user_id)
    if was?.reports == case.reports { return true }
    own_report = (key.0, key.1, user_id)
    adds_own_report(was, case, user_id)
      and after.reported.has(own_report)
      and not before.reported.has(own_report)
  })
}

fn adds_own_report(was: Case?, now: Case, user_id: Str) -> Bool {
  earlier = was?.reports else []
  now.reports.size == earlier.size + 1
    and now.reports[..earlier.size] == earlier
    and now.reports.last()?.reporter_id == user_id
}

// The rules on claims go by this record, to keep that moderator out of the story.
fn peeks_are_noted(change: Change) -> Bool {
  Change { before, after, user_id, is_moderator, .. } = change
  after.cases.all_changes(before.cases, (key, was, now) => {
    case = now else return true
    may_be_shown = is_moderator
      and after.stories.get(key.0)?.author_of(key.1) != user_id
      and after.peeked.has((key.0, user_id))
    earlier = was?.shown_to else []
    case.shown_to.all(
      reader_id => earlier.has(reader_id) or (reader_id == user_id and may_be_shown)
    )
  })
}

// ## For all the rows

fn check_case_rows(before: State, after: State, edit checks: Checks) {
  do_cases_stand = cases_stand(before, after)
  checks.guard_rule("a case is about a passage that isn't struck", do_cases_stand)

  // This covers a passage that's struck or deleted after its report.
  proved require if before.has_no_stray_case() and do_cases_stand and checks.have_passed() {
    after.has_no_stray_case()
  }
}

fn cases_stand(before: State, after: State) -> Bool {
  after.cases.all_changes(before.cases, (key, _, case) => {
    case is none or after.stories.get(key.0)?.turn(key.1)?.is_struck == false
  })
}

// Otherwise a report could pass to whatever is written in its passage's place.
spec fn State.has_no_stray_case(self) -> Bool {
  every key: (Text, Int) {
    if @cases.row(key) is not none { @stories.row(key.0)?.turn(key.1)?.is_struck == false }
  }
}
