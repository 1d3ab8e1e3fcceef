// Who may see and do what. Queries and mutations get their rows from these functions, and don't
// test the user themselves.
import server/backend { User }
import ./state { State }
import ./story { Story }

// Every writer may see which stories there are. The oldest comes first.
pub fn unfinished_stories(db: State, _user: User) -> List<(Text, Story)> {
  db.stories.all().to_list()
}
