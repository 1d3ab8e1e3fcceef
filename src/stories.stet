// What every writer may know about the stories.
import server/backend { User }
import ./access
import ./state { State }

pub data Summary { key id: Text, title: Text, length: Int }

export query lobby(user: User, db: State) -> List<Summary> {
  access.unfinished_stories(db, user)
    .map(((id, story)) => Summary { id, title: story.title, length: story.length })
}
