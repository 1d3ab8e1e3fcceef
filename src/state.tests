// These tests break each rule in `State.rules` on purpose. The mutations never do, so nothing else
// would notice if a rule were weakened or removed.
import ./story { cut_to, new_story, take_turn }

// Ann and Bo have each opened a thread in a story of four passages, and Cy holds it for an hour.
fn sample_state() -> State {
  var db = State {}
  db.stories.insert("key", claimed_by("cy"))
  add_words(edit db, 1, "ann", thread: "The key")
  add_words(edit db, 2, "bo", thread: "The dog")
  db
}

fn add_words(
  edit db: State,
  number: Int,
  author_id: Str,
  text: Str = "Once.",
  thread: ThreadText? = none,
) {
  db.passages.put(("key", number), Private(author_id, Passage { text, thread }))
}

fn two_passages(length: Int = 4) -> Story {
  var story = new_story(length)
  take_turn(edit story, "ann", opens: true)
  take_turn(edit story, "bo", opens: true)
  story
}

fn claimed_by(writer_id: Str, delay: Duration = 0s, take story: Story = two_passages()) -> Story {
  story.give_to(writer_id, History {}, Moment.epoch() + delay)
  story
}

// Returns the name of the rule that stops `user_id` from making this edit, or none if they may.
fn broken_rule(
  user_id: Str,
  role: Role = :writer,
  delay: Duration = 0s,
  before: State = sample_state(),
  make_edit: fn(edit State),
) -> Text? {
  var after = copy before, tx = saved_state.fake_tx(user_id, Moment.epoch() + delay, role.rank())
  make_edit(edit after)
  saved_state.run_rules(before, after, edit tx)
  tx.broken_rule.map(rule => "{rule.text()}")
}

test "only a moderator can set someone else's name" {
  expect broken_rule("ann", db => db.names.put("ann", "Ann")) is none
  expect broken_rule("bo", db => db.names.put("ann", "Ann")) is not none
  expect broken_rule("bo", :moderator, db => db.names.put("ann", "Ann")) is none
}

test "an invitation is saved under its sender, as they stand now" {
  invite = Inviter { id: "mo", revocations: 0 }
  expect broken_rule("mo", :admin, db => db.inviters.put("ann", invite)) is none
  for other in [Inviter { ..invite, id: "max" }, Inviter { ..invite, revocations: 1 }] {
    expect broken_rule("mo", :admin, db => db.inviters.put("ann", other))
      == "nobody invites in another's name"
  }
}

test "only a moderator counts a revocation, and nobody takes one back" {
  var before = sample_state()
  before.revocations.put("max", 1)
  rule = "only a moderator revokes invitations, and that's never undone"
  expect broken_rule("mo", :moderator, before: before, db => db.revocations.put("max", 2)) is none
  expect broken_rule("bo", before: before, db => db.revocations.put("max", 2)) == rule
  expect broken_rule("mo", :admin, before: before, db => db.revocations.remove("max")) == rule
}

test "not even an admin saves a name or a title that can't be read" {
  text = each("\u{200E}", "a\nb")
  expect broken_rule("mo", :admin, db => db.names.put("mo", text)) == "a new pen name is legible"
  expect broken_rule("mo", :admin, db => db.stories.put("new", new_story(4, text)))
    == "a new title is legible"
}

test "only a moderator starts or deletes a story" {
  rule = "only a moderator starts or deletes a story"
  expect broken_rule("ann", db => db.stories.put("new", new_story(4))) == rule
  expect broken_rule("ann", db => db.stories.remove("key")) == rule
  expect broken_rule("mo", :moderator, db => db.stories.put("new", new_story(4))) is none
}

test "a moderator can't start a story with passages in other people's names" {
  expect broken_rule("mo", :moderator, db => db.stories.put("new", two_passages()))
    == "a new story has no passages"
}

test "not even an admin changes a story's title, length or pace" {
  changed = each(new_story(5), new_story(4, "Other"), Story("The Key", 4, :brisk, Moment.epoch()))
  expect broken_rule("mo", :admin, db => db.stories.put("key", changed))
    == "a story's title and length never change"
}

test "a writer claims only for themselves, and only once the holder's time is up" {
  taken = claimed_by("di", delay: 1h)
  expect broken_rule("di", delay: 1h, db => {
    db.stories.put("key", taken)
    db.claimed.put(("key", "di"), [3])
  }) is none

  expect broken_rule("ed", delay: 1h, db => db.stories.put("key", taken))
    == "a writer claims only for themselves"
  expect broken_rule("di", each(:writer, :admin), db => db.stories.put("key", taken))
    == "a story is only taken over when its time is up, or freed by a moderator"
}

test "a holder can't move their own deadline, before or after it has passed" {
  delay = each(1ms, 30m, 2h)
  renewed = claimed_by("cy", delay)
  expect broken_rule("cy", each(:writer, :admin), delay, db => db.stories.put("key", renewed))
    == "a writer gets one turn's time for a passage"
}

test "a new holder gets no more and no less than one turn, even of a story that they start" {
  rule = "a writer gets one turn's time for a passage"
  wrong_start = each(2h - 1ms, 2h + 1ms, 100_000h)
  (taken, started) = (claimed_by("mo", wrong_start), claimed_by("mo", wrong_start, new_story(4)))
  expect broken_rule("mo", :admin, 2h, db => db.stories.put("key", taken)) == rule
  expect broken_rule("mo", :admin, 2h, db => db.stories.put("new", started)) == rule
}

test "a second claim on a passage gives a writer no time" {
  var before = sample_state(), again = two_passages()
  before.claimed.put(("key", "di"), [3])
  again.give_to("di", History { claimed: [3] }, Moment.epoch() + 1h)
  expect broken_rule("di", :admin, 1h, before, db => db.stories.put("key", again)) is none
  expect broken_rule("di", :admin, 1h, before, db => db.stories.put("key", claimed_by("di", 1h)))
    == "a writer gets one turn's time for a passage"
}

// Mo has missed the second and third passages, and the story is waiting for its last.
fn with_mo_shut_out() -> (State, Story) {
  var db = sample_state(), story = two_passages()
  take_turn(edit story, "ann", resolves: 1)
  db.stories.put("key", story)
  db.claimed.put(("key", "mo"), [2, 3])
  (db, story)
}

test "not even an admin gets a story in which they've missed two turns" {
  (before, story) = with_mo_shut_out()
  expect broken_rule(
    "mo",
    :admin,
    before: before,
    db => db.stories.put("key", claimed_by("mo", story: story)),
  ) == "nobody gets a story that they've seen too much of"
}

test "only another moderator lets a writer back in, and nobody undoes it" {
  rule = "only another moderator lets a writer back in, and nobody undoes it"
  key = ("key", "mo")
  var before = with_mo_shut_out().0
  expect broken_rule("di", :moderator, before: before, db => db.forgiven.put(key, 2)) is none
  expect broken_rule("di", before: before, db => db.forgiven.put(key, 2)) == rule
  expect broken_rule("mo", :admin, before: before, db => db.forgiven.put(key, 2)) == rule
  before.forgiven.put(key, 2)
  expect broken_rule("di", :admin, before: before, db => db.forgiven.remove(key)) == rule
}

test "a letting-in is only for someone who is shut out, and forgives no turn in advance" {
  var before = with_mo_shut_out().0
  before.claimed.put(("key", "cy"), [3])
  before.stories.put("done", finished_state().stories.get("key") else panic("it's there"))
  before.claimed.put(("done", "mo"), [2, 3])
  (id, writer_id, count) =
    each(("key", "mo", 3), ("key", "mo", 1), ("key", "cy", 1), ("done", "mo", 2), ("gone", "mo", 2))
  expect broken_rule("di", :admin, before: before, db => db.forgiven.put((id, writer_id), count))
    == "a letting-in gives a shut-out writer one more chance"
}

test "a claim is recorded, by its own writer, and is never forgotten" {
  expect broken_rule("di", delay: 1h, db => db.stories.put("key", claimed_by("di", 1h)))
    == "each claim is recorded"

  rule = "a writer's claims are their own, and only go with the story or a strike"
  var before = sample_state()
  before.claimed.put(("key", "cy"), [3])
  expect broken_rule("cy", :admin, before: before, db => db.claimed.remove(("key", "cy"))) == rule
  expect broken_rule("cy", :admin, before: before, db => db.claimed.put(("key", "cy"), [2])) == rule
  expect broken_rule("cy", :admin, before: before, db => db.claimed.put(("key", "di"), [3])) == rule
}

test "only its holder or a moderator frees a story, even once the time is up" {
  freed = two_passages()
  expect broken_rule("cy", db => db.stories.put("key", freed)) is none
  expect broken_rule("mo", :moderator, db => db.stories.put("key", freed)) is none
  expect broken_rule("ann", delay: each(0s, 2h), db => db.stories.put("key", freed))
    == "a story is only taken over when its time is up, or freed by a moderator"
}

test "only its holder adds to a story, in their own name, and nobody takes a turn away" {
  var longer = two_passages()
  take_turn(edit longer, "di", resolves: 1)
  user_id = each("cy", "di")
  expect broken_rule(user_id, :moderator, 2h, db => db.stories.put("key", longer))
    == "only its holder adds to a story"
  expect broken_rule(user_id, :moderator, 2h, db => db.stories.put("key", new_story(4)))
    == "a strike is a moderator's decision on another's reported passage"
}

test "a holder can't change an earlier turn as they add their own" {
  var forged = new_story(4)
  take_turn(edit forged, "cy", opens: true)
  take_turn(edit forged, "bo", opens: true)
  take_turn(edit forged, "cy", resolves: 1)
  expect broken_rule("cy", db => db.stories.put("key", forged)) == "only its holder adds to a story"
}

test "the store itself won't give a writer a second story" {
  stories = sample_state().stories
  expect stories.has_conflict("other", claimed_by("cy"))
  expect not stories.has_conflict("other", claimed_by("di"))
}

test "near the end, the oldest thread is resolved" {
  // Only a longer story will take these turns.
  var longer = two_passages(9)
  resolves: Int? = each(none, some(1), some(2))
  take_turn(edit longer, "cy", resolves: resolves)
  expect resolves_oldest_in_time(two_passages(), longer) == (resolves == 1)
}

test "a change that resolves a newer thread in the oldest one's place is refused" {
  var longer = two_passages(9)
  take_turn(edit longer, "cy", resolves: 2)
  expect broken_rule("cy", db => db.stories.put("key", cut_to(longer, 4)))
    == "near the end, the oldest thread is resolved"
}

test "not even its author changes or removes a passage" {
  rule = "a passage is never changed, and only goes with its turn"
  expect broken_rule("ann", db => add_words(edit db, 1, "ann", "Twice.")) == rule
  expect broken_rule("ann", db => db.passages.remove(("key", 1))) == rule
}

test "a turn and its words are saved together" {
  var longer = two_passages()
  take_turn(edit longer, "cy", resolves: 1)
  expect broken_rule("cy", db => db.stories.put("key", longer))
    == "a story has a passage for each turn"
  expect broken_rule("cy", db => add_words(edit db, 3, "cy"))
    == "a passage belongs to the author of its turn"
  expect broken_rule("cy", db => {
    db.stories.put("key", longer)
    add_words(edit db, 3, "cy")
  }) is none
}

test "a passage names a thread just if its turn opens one" {
  (opens, is_named) = (each(false, true), each(false, true))
  var longer = two_passages(9), before = sample_state()
  before.stories.put("key", claimed_by("cy", story: longer))
  take_turn(edit longer, "cy", opens)
  broken = broken_rule("cy", before: before, db => {
    db.stories.put("key", longer)
    add_words(edit db, 3, "cy", thread: if is_named { "The boat" } else { none })
  })

  if opens == is_named {
    expect broken is none
  } else {
    expect broken == "a passage names a thread just if its turn opens one"
  }
}

test "from a State with no stories, as at a start, even the unchanged rows are tested" {
  var before = State {}
  add_words(edit before, 1, "ann")
  expect broken_rule("ann", before: before, _ => {}) == "the stored turns and passages match"
}

// Ann and Bo have taken turns to the end.
fn finished_state() -> State {
  var db = State {}, tale = two_passages()
  take_turn(edit tale, "ann", resolves: 1)
  take_turn(edit tale, "bo", resolves: 2)
  db.stories.insert("key", tale)
  db
}

test "not even an admin deletes a finished tale" {
  expect broken_rule("mo", :admin, before: finished_state(), db => db.stories.remove("key"))
    == "a finished tale is never deleted"
}

test "nobody marks a tale as opened for someone else" {
  expect broken_rule("bo", db => db.opened.put(("bo", "key"), Moment.epoch())) is none
  expect broken_rule("ann", db => db.opened.put(("bo", "key"), Moment.epoch()))
    == "nobody marks a tale as opened for someone else"
}

test "nobody applauds in another's name" {
  key = ("key", 1, "bo")
  before = finished_state()
  expect broken_rule("bo", before: before, db => db.applause.put(key, Moment.epoch())) is none
  expect broken_rule("ann", before: before, db => db.applause.put(key, Moment.epoch()))
    == "nobody applauds in another's name"
}

test "not even an admin removes another's applause from a passage that isn't struck" {
  var before = finished_state()
  before.applause.put(("key", 1, "bo"), Moment.epoch())
  expect broken_rule("mo", :admin, before: before, db => db.applause.remove(("key", 1, "bo")))
    == "nobody applauds in another's name"
}

test "nobody applauds their own passage, a missing one, or a tale that isn't theirs" {
  key = each(
    ("key", 1, "ann"),
    ("key", 0, "bo"),
    ("key", 5, "bo"),
    ("gone", 1, "bo"),
    ("key", 1, "cy"),
  )
  expect broken_rule(
    key.2,
    :admin,
    before: finished_state(),
    db => db.applause.put(key, Moment.epoch()),
  ) == "a finished tale's authors applaud only each other"
}

test "nobody applauds before the end" {
  expect broken_rule("bo", db => db.applause.put(("key", 1, "bo"), Moment.epoch()))
    == "a finished tale's authors applaud only each other"
}

// ## Reports

fn add_report(edit db: State, number: Int, reporter_id: Str) {
  var case = db.cases.get(("key", number)) else Case { id: "case", opened_at: Moment.epoch() }
  case.reports.push(Report { reporter_id, reason: :spam })
  db.cases.put(("key", number), case)
  db.reported.put(("key", number, reporter_id), Moment.epoch())
}

fn reported_by_cy(number: Int, take db: State = sample_state()) -> State {
  add_report(edit db, number, "cy")
  db
}

test "a writer reports only what they may, in their own name, and that's never forgotten" {
  rule = "a writer reports only what they may, and only once"
  expect broken_rule("cy", db => add_report(edit db, 2, "cy")) is none
  expect broken_rule("cy", db => add_report(edit db, 3, "cy")) == rule
  expect broken_rule("cy", db => add_report(edit db, 2, "ann")) == rule
  expect broken_rule("ann", :admin, db => add_report(edit db, 2, "ann")) == rule
  before = reported_by_cy(2)
  key = ("key", 2, "cy")
  expect broken_rule("cy", before: before, db => db.reported.put(key, Moment.epoch() + 1h)) == rule
  expect broken_rule("cy", :admin, before: before, db => db.reported.remove(key)) == rule
}

test "nobody makes up a case or repeats a report, and only a moderator who isn't its author closes one" {
  rule = "a case has the reports that were made, until another moderator closes it"
  (before, empty) = (reported_by_cy(2), Case { id: "case", opened_at: Moment.epoch() })
  expect broken_rule("mo", :admin, db => db.cases.put(("key", 1), empty)) == rule
  expect broken_rule("cy", before: before, db => add_report(edit db, 2, "cy")) == rule
  expect broken_rule(each("bo", "cy"), before: before, db => db.cases.remove(("key", 2))) == rule
  expect broken_rule("bo", :admin, before: before, db => db.cases.remove(("key", 2))) == rule
  expect broken_rule("mo", :moderator, before: before, db => db.cases.remove(("key", 2))) is none
}

fn show_words(edit db: State, reader_id: Str) {
  _ = db.cases.update(("key", 2), case => case.shown_to.push(reader_id))
  db.peeked.put(("key", reader_id), Moment.epoch())
}

test "only a moderator is shown another's words, in their own name, and that's recorded" {
  (rule, before) =
    ("only a moderator is shown another's words, and that's recorded", reported_by_cy(2))
  expect broken_rule("mo", :moderator, before: before, db => show_words(edit db, "mo")) is none
  expect broken_rule("ann", before: before, db => show_words(edit db, "ann")) == rule
  expect broken_rule("bo", :admin, before: before, db => show_words(edit db, "bo")) == rule
  expect broken_rule("mo", :admin, before: before, db => show_words(edit db, "max")) == rule
  expect broken_rule("mo", :admin, before: before, db => {
    show_words(edit db, "mo")
    db.peeked.remove(("key", "mo"))
  }) == rule
}

test "whoever was shown a story's words never holds it" {
  rule = "whoever was shown a story's words never holds it"
  var before = reported_by_cy(2)
  expect broken_rule("cy", :admin, before: before, db => show_words(edit db, "cy")) == rule
  show_words(edit before, "mo")
  expect broken_rule("mo", :admin, before: before, db => db.peeked.remove(("key", "mo"))) == rule
  expect broken_rule("mo", :admin, 1h, before, db => {
    db.stories.put("key", claimed_by("mo", 1h))
    db.claimed.put(("key", "mo"), [3])
  }) == rule
}

// ## Strikes

fn strike(edit db: State, number: Int) {
  _ = db.stories.update("key", story => story.strike(number))
  if db.stories.get("key")?.turn(number) is none { db.passages.remove(("key", number)) }
  db.cases.remove(("key", number))
}

test "only a moderator strikes, only another's reported passage, and its reports are closed" {
  rule = "a strike is a moderator's decision on another's reported passage"
  (number, author_id) = each((1, "ann"), (2, "bo"))
  before = reported_by_cy(number)
  expect broken_rule("mo", :moderator, before: before, db => strike(edit db, number)) is none
  expect broken_rule("cy", before: before, db => strike(edit db, number)) == rule
  expect broken_rule(author_id, :admin, before: before, db => strike(edit db, number)) == rule
  expect broken_rule("mo", :admin, before: before, db => strike(edit db, 3 - number)) == rule
  expect broken_rule("mo", :admin, before: before, db => {
    strike(edit db, number)
    add_report(edit db, number, "cy")
  }) == rule
}

test "not even an admin undoes a strike" {
  var before = sample_state()
  strike(edit before, 1)
  expect broken_rule("mo", :admin, before: before, db => db.stories.put("key", claimed_by("cy")))
    == "only its holder adds to a story"
}

test "a take-back ends any hold, and never reopens a tale" {
  rule = "a take-back ends any hold, and never reopens a tale"
  expect broken_rule("mo", :admin, before: reported_by_cy(2), db => {
    strike(edit db, 2)
    _ = db.stories.update("key", story => { story = claimed_by("cy", story: story) })
  }) == rule

  expect broken_rule("mo", :admin, before: reported_by_cy(4, finished_state()), db => {
    db.stories.put("key", with_mo_shut_out().1)
    db.cases.remove(("key", 4))
  }) == rule
}

test "only a take-back forgets claims, and only those beyond the next passage" {
  (number, kept) = (each(1, 2), each(0, 1))
  var before = reported_by_cy(number)
  before.claimed.put(("key", "cy"), [2, 3])
  broken = broken_rule("mo", :admin, before: before, db => {
    strike(edit db, number)
    _ = db.claimed.update(("key", "cy"), numbers => numbers.truncate(kept))
  })

  if number == 2 and kept == 1 {
    expect broken is none
  } else {
    expect broken == "a writer's claims are their own, and only go with the story or a strike"
  }
}

test "a struck passage neither keeps its applause nor gets more" {
  rule = "a struck passage has no applause"
  key = ("key", 1, "bo")
  var before = reported_by_cy(1, finished_state())
  for number in 1..=4 { add_words(edit before, number, "ann") }
  before.applause.put(key, Moment.epoch())
  expect broken_rule("mo", :admin, before: before, db => strike(edit db, 1)) == rule
  strike(edit before, 1)
  before.applause.remove(key)
  expect broken_rule("bo", before: before, db => db.applause.put(key, Moment.epoch())) == rule
}

test "nobody is shown a case that has outlasted its passage" {
  var before = reported_by_cy(2)
  before.stories.put("key", new_story(4))
  expect broken_rule("mo", :admin, before: before, db => show_words(edit db, "mo"))
    == "a case is about a passage that isn't struck"
}
