// Reporting a passage to the moderators, who decide in judging.stet.
import calls
import server/backend { Tx, User }
import ./access
import ./refusal { Refusal }
import ./state { Case, Reason, Report, State }
import ./story { Story }

// What a reader is shown beside a passage or a thread. It never tells of anyone else's report.
pub type ReportMark = reportable | reported | unreportable

pub fn mark_for(db: State, user: User, id: Str, story: Story, number: Int) -> ReportMark {
  if not access.may_report(user, story, number) { return :unreportable }
  if db.reported.has((id, number, user.id)) { :reported } else { :reportable }
}

// A thread is reported by the number of the passage that opened it.
export mutation report(
  user: User,
  edit db: State,
  edit tx: Tx,
  id: Text,
  number: Int,
  reason: Reason,
) {
  spec is_reportable =
    (old db.stories).row(id) is some(told) and state.is_reportable(told, number, user.id)
  claim succeeds == (is_reportable and (old db.reported).row((id, number, user.id)) is none)
  claim if succeeds {
    db.cases.row((id, number))?.reports.last() == Report { reporter_id: user.id, reason }
  }

  // The game goes on as if nothing had happened.
  claim identical(db, State { ..old db, cases: db.cases, reported: db.reported })
  claim db.cases.differs_only_at(old db.cases, (id, number))

  match mark_for(db, user, id, access.story(db, id), number) {
    :unreportable => fail calls.forbidden("You can't report that passage.")
    :reported => fail Refusal.already_reported.for_page()
    :reportable => {}
  }

  var case = db.cases.get((id, number)) else Case { id: tx.new_id(), opened_at: tx.now }
  case.reports.push(Report { reporter_id: user.id, reason })
  db.cases.put((id, number), case)
  db.reported.insert((id, number, user.id), tx.now)
}
