// What moderators do to stories.
import server/backend { Staff, Tx }
import ./state { State }
import ./story { Length, Story, Title }

export mutation start(_: Staff, edit db: State, edit tx: Tx, title: Title, length: Length) -> Text {
  id = tx.new_id()
  db.stories.insert(id, Story { title, length, started_at: tx.now })
  id
}
