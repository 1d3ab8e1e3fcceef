// Who may see and do what. Queries and mutations get their rows from these functions, and don't
// test the user themselves.
import calls
import server/backend { User }
import ./refusal { Refusal }
import ./state { State }
import ./story { Story }

// ## Stories
// A Story has none of the passages' words, so every writer may see each one.

// The one that has waited longest comes first.
pub fn unfinished_stories(db: State, _user: User) -> List<(Text, Story)> {
  db.stories.all_by(it => it.unfinished).to_list()
}

pub fn story(db: State, id: Str) -> Story {
  db.stories.get(id)
    else fail calls.not_found("There's no such story. A moderator may have deleted it.")
}

// Returns why `user` can't claim the story, or none if they can. The lobby asks this too, so it
// offers only what the server would allow.
pub fn claim_refusal(db: State, user: User, wanted: Story, now: Moment) -> Refusal? {
  if wanted.claim_refusal(user.id, now) is some(reason) { return reason }
  if db.stories.count_by(it => it.holder, user.id) > 0 { :holds_another } else { none }
}

// Returns the story if `user` holds it for this passage. Without the number, a tab that was left
// open could act on one of their later turns.
pub fn held_story(db: State, user: User, id: Str, number: Int) -> Story {
  held = story(db, id)
  if not held.is_held_by(user.id) or held.next_number() != number {
    fail Refusal.not_holder.for_page()
  }

  held
}
