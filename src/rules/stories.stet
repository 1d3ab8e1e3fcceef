// Starting and deleting a story, and what's fixed when it starts.
part of state

fn check_stories(change: Change, edit tx: Tx) {
  kept_titles = tx.keeps_rule("a new title is legible", new_titles_show(change))
  proved require kept_titles

  kept_moderators =
    tx.keeps_rule("only a moderator starts or deletes a story", moderators_start(change))
  proved require kept_moderators

  kept_blank = tx.keeps_rule("a new story has no passages", starts_blank(change))
  proved require kept_blank

  kept_tales = tx.keeps_rule("a finished tale is never deleted", tales_stay(change))
  proved require kept_tales

  kept_plan = tx.keeps_rule("a story's title and length never change", change.all_edits(keeps_plan))
  proved require kept_plan
}

// A title that was saved earlier may show nothing, so this isn't a rule for all the rows.
fn new_titles_show(change: Change) -> Bool {
  Change { before, after, .. } = change
  after.stories.all_new_values(
    before.stories,
    story => story.title,
    title => legible.is_line(title),
  )
}

fn moderators_start(change: Change) -> Bool {
  Change { before, after, is_moderator, .. } = change
  is_moderator
    or after.stories.all_changes(
      before.stories,
      (_, was, now) => was is not none and now is not none,
    )
}

fn starts_blank(change: Change) -> Bool {
  Change { before, after, .. } = change
  after.stories.all_changes(
    before.stories,
    (_, was, now) => was is not none or (now?.turns.size else 0) == 0,
  )
}

fn tales_stay(change: Change) -> Bool {
  Change { before, after, .. } = change
  after.stories.all_changes(
    before.stories,
    (_, was, now) => now is not none or was?.is_finished() != true,
  )
}

fn keeps_plan(was: Story, now: Story) -> Bool {
  now.title == was.title and now.length == was.length and now.pace == was.pace
}
