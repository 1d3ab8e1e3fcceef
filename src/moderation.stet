// What moderators do to stories.
import server/backend { Staff, Tx }
import ./state { State }
import ./story { Length, Pace, Story, Title }

export mutation start(
  _: Staff,
  edit db: State,
  edit tx: Tx,
  title: Title,
  length: Length,
  pace: Pace = :steady,
) -> Text {
  id = tx.new_id()
  db.stories.insert(id, Story(title, length, pace, tx.now))
  id
}
