// A writer's turn, from claiming a story to passing it on.
import server/backend { Tx, User }
import ./access
import ./state { State }

export mutation claim_story(user: User, edit db: State, edit tx: Tx, id: Text) {
  var story = access.story(db, id)
  if access.claim_refusal(db, user, story, tx.now) is some(reason) { fail reason.for_page() }
  story.give_to(user.id, tx.now) catch reason { fail reason.for_page() }
  db.stories.put(id, story)
}

export mutation hand_back(user: User, edit db: State, id: Text, number: Int) {
  var story = access.held_story(db, user, id, number)
  story.free()
  db.stories.put(id, story)
}
