// These tests break each rule in `State.rules` on purpose. The mutations never do, so nothing else
// would notice if a rule were weakened or removed.
import ./story { new_story }

// Returns the name of the rule that stops `user_id` from making this edit, or none if they may.
fn broken_rule(user_id: Str, role: Role = :writer, make_edit: fn(edit State)) -> Text? {
  var before = State {}
  before.stories.insert("key", new_story(4))
  var after = copy before, tx = saved_state.fake_tx(user_id, Moment.epoch(), role.rank())
  make_edit(edit after)
  saved_state.run_rules(before, after, edit tx)
  tx.broken_rule.map(rule => "{rule.text()}")
}

test "only a moderator can set someone else's name" {
  expect broken_rule("ann", db => db.names.put("ann", "Ann")) is none
  expect broken_rule("bo", db => db.names.put("ann", "Ann")) is not none
  expect broken_rule("bo", :moderator, db => db.names.put("ann", "Ann")) is none
}

test "only a moderator starts or deletes a story" {
  rule = "only a moderator starts or deletes a story"
  expect broken_rule("ann", db => db.stories.put("new", new_story(4))) == rule
  expect broken_rule("ann", db => db.stories.remove("key")) == rule
  expect broken_rule("mo", :moderator, db => db.stories.put("new", new_story(4))) is none
}

test "not even an admin changes a story's title or length" {
  changed = each(new_story(5), new_story(4, "Other"))
  expect broken_rule("mo", :admin, db => db.stories.put("key", changed))
    == "a story's title and length never change"
}
