// What the server saves, and the rules that it follows. Rows are held in memory, and each change is
// synced to a log on disk before the reply is sent.
import server/members
import server/private_rows { Private }
import server/saved_state
import server/store
import ../share/legible
import ../share/limits { max_passage_size }
import ./access
import ./roles { Role }
import ./rules
import ./secrets { words_in }
import ./story { History, Story, Turn }

// A form shows the message that follows each `where`.
pub type UserName = Text
  where not it.is_blank() and it.char_count() <= 100, "Enter a name of up to 100 characters."

pub type PassageText = Text
  where not it.is_blank() and it.char_count() <= max_passage_size,
    "Write a passage of up to 2,000 characters."

pub type ThreadText = Text
  where not it.is_blank() and it.char_count() <= 80, "Name the thread in up to 80 characters."

// `thread` is the one that this passage opens.
pub data Passage { text: PassageText, thread: ThreadText? }

pub table Reason | label: Str {
  spam           | "Spam"
  abuse          | "Abuse"
  nonsense       | "Nonsense"
}

pub data Report { reporter_id: Text, reason: Reason }

// One passage's open reports, which are decided together. The id tells them from any later ones, on
// that passage or on one that has taken its place. `shown_to` has the moderators who have asked for
// the words.
pub data Case { id: Text, opened_at: Moment, reports: List<Report> = [], shown_to: List<Text> = [] }

pub data StoryIndexes {
  unfinished: store.Index<Moment>,
  holder: store.Index<Text>,
  tale_author: store.Index<Text>,
}

pub StoryIndexes is store.Indexes<Text, Story> {
  fn add_keys(edit self, _id: Text, story: Story) {
    claim every writer_id: Text {
      @tale_author.has(writer_id)
        == ((old @tale_author).has(writer_id)
          or (story.is_finished() and story.has_author(writer_id)))
    }

    claim every writer_id: Text {
      @holder.has(writer_id) == ((old @holder).has(writer_id) or story.is_held_by(writer_id))
    }

    claim if story.turns.size < story.length { @unfinished.has(story.last_written_at()) }

    if story.is_finished() {
      for author_id in story.author_ids() { @tale_author.add(author_id) }
    } else {
      @unfinished.add(story.last_written_at())
    }

    // This key is unique, so nobody can hoard stories.
    if story.hold is some(hold) { @holder.add_unique(hold.writer_id) }
  }
}

// Who last sent an invitation, and their count in `State.demotions` at the time.
pub data Inviter { id: Text, demotions: Int }

pub data InviterIndexes { inviter: store.Index<Text> }

pub InviterIndexes is store.Indexes<Text, Inviter> {
  fn add_keys(edit self, _member_id: Text, inviter: Inviter) { @inviter.add(inviter.id) }
}

pub type State {
  // By user id. Show these to others, and not email addresses.
  pub names: store.Table<Text, UserName> = store.Table(),
  pub stories: store.Table<Text, Story, store.InMemory, StoryIndexes> = store.Table(),  // by id

  // By story and number. Each belongs to its author, and only access.stet can look inside one.
  pub passages: store.Table<(Text, Int), Private<Passage>> = store.Table(),

  // The numbers of the passages that each writer has claimed, by story and user.
  pub claimed: store.Table<(Text, Text), List<Int>> = store.Table(),

  // How many turns each writer had missed when they were last let back in, by story and user.
  pub forgiven: store.Table<(Text, Text), Int> = store.Table(),

  // When each author first opened a finished tale, by user and story.
  pub opened: store.Table<(Text, Text), Moment> = store.Table(),

  // When someone applauded a passage, by story, number and user.
  pub applause: store.Table<(Text, Int, Text), Moment> = store.Table(),

  // By story and number. A decision removes the row.
  pub cases: store.Table<(Text, Int), Case> = store.Table(),

  // When someone reported a passage, by story, number and user. This outlasts a dismissal.
  pub reported: store.Table<(Text, Int, Text), Moment> = store.Table(),

  // When a moderator was last shown a reported passage, by story and user.
  pub peeked: store.Table<(Text, Text), Moment> = store.Table(),

  // By the invited user's id, until they accept. An earlier release's invitations have no row.
  pub inviters: store.Table<Text, Inviter, store.InMemory, InviterIndexes> = store.Table(),

  // How many times someone has been disabled or had their role lowered, by user id.
  pub demotions: store.Table<Text, Int> = store.Table(),
}

pub State is store.Tables

pub fn State.passages_claimed(self, id: Str, writer_id: Str) -> List<Int> {
  @claimed.get((id, writer_id)) else []
}

pub fn State.history(self, id: Str, writer_id: Str) -> History {
  History {
    claimed: @passages_claimed(id, writer_id),
    forgiven: @forgiven.get((id, writer_id)) else 0,
    has_peeked: @peeked.has((id, writer_id)),
  }
}

pub fn State.as_inviter(self, id: Str) -> Inviter {
  Inviter { id, demotions: @demotions.get(id) else 0 }
}

pub const database = saved_state.Database<State>.new()

// Users sign in with an email address that they've shown is theirs. Their session is in a cookie.
pub const store_options: saved_state.Options = saved_state.Options {
  members: members.Options {
    token_transport: :cookie,
    names: :confirmed_emails,
    // So that an admin who leaves can be removed by another. Any admin can then demote or disable
    // the rest.
    top_role: Role.admin.rank(),
  },
}

pub State is saved_state.Stored {
  keeps_members = true
  keeps_jobs = true
  staff_role = Role.moderator.rank()  // The lowest rank for an export that takes `Staff`.

  // This runs after every change, whichever mutation, job or sign-up made it. If a rule is broken,
  // nothing is saved.
  fn rules(before: State, after: State, edit tx: saved_state.Tx) {
    State {
      names,
      stories,
      passages,
      claimed,
      forgiven,
      opened,
      applause,
      cases,
      reported,
      peeked,
      inviters,
      demotions,
    } = after

    (user_id, is_moderator, time) = (copy tx.user_id, tx.role >= Role.moderator.rank(), tx.now)

    only_own_name = names.all_changes(before.names, (member_id, _, _) => member_id == tx.user_id)
    tx.guard_rule("only a moderator can set someone else's name", only_own_name or is_moderator)

    invites_as_self = inviters.all_changes(
      before.inviters,
      (_, _, now) => now is none or now == after.as_inviter(user_id),
    )
    tx.guard_rule("nobody invites in another's name", invites_as_self)

    demotions_add_up = demotions.all_changes(
      before.demotions,
      (_, was, now) => is_moderator and (now else 0) > (was else 0),
    )
    tx.guard_rule("only a moderator demotes, and that's never forgotten", demotions_add_up)

    // An invitation's row goes when it's accepted, or else with its member when it's withdrawn.
    inviters_stand = inviters.all_changes(before.inviters, (member_id, was, now) => {
      (some(inviter), none) = (was, now) else return true
      tx.members.get(member_id) is none or inviter == after.as_inviter(inviter.id)
    })

    tx.guard_rule(
      "no invitation is accepted once its sender has been disabled or demoted",
      inviters_stand,
      message: "That invitation has been withdrawn.",
    )

    // Text that was saved earlier may show nothing, so these aren't invariants.
    names_show = names.all_new_values(before.names, name => name, name => legible.is_line(name))
    kept_names = tx.keeps_rule("a new pen name is legible", names_show)
    proved require kept_names

    titles_show =
      stories.all_new_values(before.stories, story => story.title, title => legible.is_line(title))
    kept_titles = tx.keeps_rule("a new title is legible", titles_show)
    proved require kept_titles

    // This is only proved, so that the rules need no way to look inside a passage.
    if not tx.skips_proof {
      proved require has_legible_new_words(before, after)
    }

    moderators_start = is_moderator
      or stories.all_changes(before.stories, (_, was, now) => was is not none and now is not none)
    kept_moderators = tx.keeps_rule("only a moderator starts or deletes a story", moderators_start)
    proved require kept_moderators

    starts_blank = stories.all_changes(
      before.stories,
      (_, was, now) => was is not none or (now?.turns.size else 0) == 0,
    )
    kept_blank = tx.keeps_rule("a new story has no passages", starts_blank)
    proved require kept_blank

    tales_stay = stories.all_changes(
      before.stories,
      (_, was, now) => now is not none or was?.is_finished() != true,
    )
    kept_tales = tx.keeps_rule("a finished tale is never deleted", tales_stay)
    proved require kept_tales

    plan_is_fixed = all_edits(before, after, rules.keeps_plan)
    kept_plan = tx.keeps_rule("a story's title and length never change", plan_is_fixed)
    proved require kept_plan

    holds_are_own = stories.all_new_values(
      before.stories,
      story => story.hold,
      hold => hold is none or hold?.writer_id == user_id,
    )
    kept_own_holds = tx.keeps_rule("a writer claims only for themselves", holds_are_own)
    proved require kept_own_holds

    holds_last = all_edits(
      before,
      after,
      (was, now) => rules.respects_hold(was, now, user_id, is_moderator, time),
    )
    kept_holds = tx.keeps_rule(
      "a story is only taken over when its time is up, or freed by a moderator",
      holds_last,
    )
    proved require kept_holds

    deadlines_stay = stories.all_changes(before.stories, (id, was, now) => {
      story = now else return true
      rules.gives_one_turn(was?.hold, story, before.passages_claimed(id, user_id), time)
    })

    kept_deadlines = tx.keeps_rule("a writer gets one turn's time for a passage", deadlines_stay)
    proved require kept_deadlines

    looks_are_few = stories.all_changes(before.stories, (id, was, now) => {
      story = now else return true
      not rules.has_new_holder(was?.hold, story)
        or not story.shuts_out(user_id, before.history(id, user_id))
    })

    kept_looks = tx.keeps_rule("nobody gets a story that they've seen too much of", looks_are_few)
    proved require kept_looks

    claims_are_noted = stories.all_changes(before.stories, (id, was, now) => {
      story = now else return true
      not rules.has_new_holder(was?.hold, story)
        or after.passages_claimed(id, user_id).has(story.turns.size + 1)
    })

    kept_notes = tx.keeps_rule("each claim is recorded", claims_are_noted)
    proved require kept_notes

    claims_stay = claimed.all_changes(before.claimed, (key, was, now) => {
      numbers = now else return not stories.has(key.0)
      if was is some(earlier) and next_after_take_back(before, after, key.0) is some(next) {
        return numbers == earlier.filter(number => number <= next)
      }

      key.1 == user_id and (was else []).all(number => numbers.has(number))
    })

    kept_claims = tx.keeps_rule(
      "a writer's claims are their own, and only go with the story or a strike",
      claims_stay,
    )
    proved require kept_claims

    others_forgive = forgiven.all_changes(before.forgiven, (key, _, now) => {
      if now is none { not stories.has(key.0) } else { is_moderator and key.1 != user_id }
    })

    kept_others = tx.keeps_rule(
      "only another moderator lets a writer back in, and nobody undoes it",
      others_forgive,
    )
    proved require kept_others

    one_chance = forgiven.all_changes(before.forgiven, (key, _, now) => {
      count = now else return true
      stories.get(key.0) is some(story)
        and rules.gives_one_chance(story, key.1, before.history(key.0, key.1), count)
    })

    kept_chance = tx.keeps_rule("a letting-in gives a shut-out writer one more chance", one_chance)
    proved require kept_chance

    holders_write =
      all_edits(before, after, (was, now) => rules.only_holder_adds(was, now, user_id))
    kept_turns = tx.keeps_rule("only its holder adds to a story", holders_write)
    proved require kept_turns

    strikes_are_reported = stories.all_changes(before.stories, (id, old_story, new_story) => {
      (some(was), some(now)) = (old_story, new_story) else return true
      rules.newly_struck(was, now).all(number => {
        is_moderator
          and was.author_of(number) != user_id
          and before.cases.has((id, number))
          and not cases.has((id, number))
      })
    })

    kept_strikes = tx.keeps_rule(
      "a strike is a moderator's decision on another's reported passage",
      strikes_are_reported,
    )
    proved require kept_strikes

    take_backs_are_clean = all_edits(before, after, rules.takes_back_cleanly)
    kept_clean =
      tx.keeps_rule("a take-back ends any hold, and never reopens a tale", take_backs_are_clean)
    proved require kept_clean

    oldest_first = all_edits(before, after, rules.resolves_oldest_in_time)
    kept_oldest = tx.keeps_rule("near the end, the oldest thread is resolved", oldest_first)
    proved require kept_oldest

    words_stay = passages.all_changes(
      before.passages,
      (key, was, now) => was is none or (now is none and stories.get(key.0)?.turn(key.1) is none),
    )
    kept_words =
      tx.keeps_rule("a passage is never changed, and only goes with its turn", words_stay)
    proved require kept_words

    opens_own = opened.all_changes(before.opened, (key, _, _) => key.0 == user_id)
    kept_opened = tx.keeps_rule("nobody marks a tale as opened for someone else", opens_own)
    proved require kept_opened

    applause_is_own = applause.all_changes(before.applause, (key, _, now) => {
      key.2 == user_id or (now is none and stories.get(key.0)?.turn(key.1)?.is_struck != false)
    })

    kept_applause = tx.keeps_rule("nobody applauds in another's name", applause_is_own)
    proved require kept_applause

    reports_once = reported.all_changes(before.reported, (key, was, now) => {
      if now is none { return stories.get(key.0)?.turn(key.1) is none }
      was is none
        and key.2 == user_id
        and stories.get(key.0) is some(story)
        and rules.is_reportable(story, key.1, user_id)
    })

    kept_reports = tx.keeps_rule("a writer reports only what they may, and only once", reports_once)
    proved require kept_reports

    cases_are_reported = cases.all_changes(before.cases, (key, was, now) => {
      case = now
        else return is_moderator
          and (not stories.has(key.0) or before.stories.get(key.0)?.author_of(key.1) != user_id)
      if was?.reports == case.reports { return true }
      own_report = (key.0, key.1, user_id)
      rules.adds_own_report(was, case, user_id)
        and reported.has(own_report)
        and not before.reported.has(own_report)
    })

    kept_cases = tx.keeps_rule(
      "a case has the reports that were made, until another moderator closes it",
      cases_are_reported,
    )
    proved require kept_cases

    peeks_are_noted = cases.all_changes(before.cases, (key, was, now) => {
      case = now else return true
      may_be_shown = is_moderator
        and stories.get(key.0)?.author_of(key.1) != user_id
        and peeked.has((key.0, user_id))
      earlier = was?.shown_to else []
      case.shown_to.all(
        reader_id => earlier.has(reader_id) or (reader_id == user_id and may_be_shown)
      )
    })

    kept_peeks = tx.keeps_rule(
      "only a moderator is shown another's words, and that's recorded",
      peeks_are_noted,
    )
    proved require kept_peeks

    peeks_stay = peeked.all_changes(before.peeked, (key, _, now) => {
      if now is none { return not stories.has(key.0) }
      key.1 == user_id and stories.get(key.0)?.hold?.writer_id != user_id
    })

    holders_never_peeked = stories.all_changes(before.stories, (id, was, now) => {
      story = now else return true
      not rules.has_new_holder(was?.hold, story) or not peeked.has((id, user_id))
    })

    kept_out = tx.keeps_rule(
      "whoever was shown a story's words never holds it",
      peeks_stay and holders_never_peeked,
    )
    proved require kept_out

    if not tx.skips_proof {
      proved require if before.is_valid() { after.is_valid() }
    }
  }

  fn invariants(before: State, after: State, edit checks: saved_state.Checks) {
    State { stories, passages, applause, .. } = after

    turns_have_words = stories.all_changes(
      before.stories,
      (id, _, story) => passages.count_under(id) == (story?.turns.size else 0),
    )
    checks.guard_rule("a story has a passage for each turn", turns_have_words)

    words_have_turns = passages.all_changes(before.passages, (key, _, passage) => {
      passage is none or stories.get(key.0)?.author_of(key.1) == passage?.owner
    })

    checks.guard_rule("a passage belongs to the author of its turn", words_have_turns)

    threads_have_words = passages.all_changes(before.passages, (key, _, passage) => {
      stored = passage else return true
      stories.get(key.0)?.turn(key.1)?.opens == access.has_thread(stored)
    })

    checks.guard_rule("a passage names a thread just if its turn opens one", threads_have_words)

    // A finished tale's authors never change, so only new applause can break this.
    authors_applaud = applause.all_changes(before.applause, (key, _, given_at) => {
      given_at is none
        or (stories.get(key.0) is some(tale) and rules.is_fellow_author(tale, key.1, key.2))
    })

    kept_applause =
      checks.keeps_rule("a finished tale's authors applaud only each other", authors_applaud)
    proved require kept_applause

    applause_is_unstruck = applause.all_changes(before.applause, (key, _, given_at) => {
      given_at is none or stories.get(key.0)?.is_struck(key.1) == false
    })

    struck_lose_applause = stories.all_changes(before.stories, (id, _, now) => {
      story = now else return true
      every number in 1..=story.turns.size {
        not story.is_struck(number) or applause.count_under((id, number)) == 0
      }
    })

    checks.guard_rule(
      "a struck passage has no applause",
      applause_is_unstruck and struck_lose_applause,
    )

    // The proof below covers a passage that's struck or deleted after its report.
    cases_stand = after.cases.all_changes(before.cases, (key, _, case) => {
      case is none or stories.get(key.0)?.turn(key.1)?.is_struck == false
    })

    checks.guard_rule("a case is about a passage that isn't struck", cases_stand)
    proved require if before.has_no_stray_case() and cases_stand and checks.have_passed() {
      after.has_no_stray_case()
    }

    // `before` is empty when the server starts. A proof can't get from the count above to each
    // turn's passage, so the stored rows are then also tested one by one.
    starts_valid = before.stories.size() > 0 or after.has_matching_rows()
    checks.guard_rule("the stored turns and passages match", starts_valid)
    proved require if before.is_valid() and starts_valid and checks.have_passed() {
      after.is_valid()
    }
  }
}

// The server only starts on a valid State, and every change keeps it valid. So the queries' proofs
// can count on finding each turn's words.
pub spec fn State.is_valid(self) -> Bool {
  every id: Text {
    every number: Int {
      go_together(@stories.row(id)?.turn(number), @passages.row((id, number)))
    }
  }
}

// Otherwise a report could pass to whatever is written in its passage's place.
spec fn State.has_no_stray_case(self) -> Bool {
  every key: (Text, Int) {
    if @cases.row(key) is not none { @stories.row(key.0)?.turn(key.1)?.is_struck == false }
  }
}

pub proof fn new_state_is_valid() { claim State {}.is_valid() and State {}.has_no_stray_case() }

// A turn and its passage are saved together. They have the same author, and the passage names a
// thread just if the turn opens one.
fn go_together(saved_turn: Turn?, passage: Private<Passage>?) -> Bool {
  match (saved_turn, passage) {
    (some(turn), some(stored)) =>
      stored.owner == turn.author_id and access.has_thread(stored) == turn.opens
    (none, none) => true
    else => false
  }
}

fn State.has_matching_rows(self) -> Bool {
  claim result == @is_valid()

  @passages.keys_in(:all)
      .all(key => go_together(@stories.get(key.0)?.turn(key.1), @passages.get(key)))
    and @stories.keys_in(:all).all(id => @has_passages(id))
}

fn State.has_passages(self, id: Str) -> Bool {
  claim result == every number: Int {
    if @stories.row(id)?.turn(number) is not none { @passages.row((id, number)) is not none }
  }

  count = @stories.get(id)?.turns.size else 0
  every number in 1..=count { @passages.has((id, number)) }
}

spec fn has_legible_new_words(before: State, after: State) -> Bool {
  every key: (Text, Int) {
    if before.passages.row(key) is none and after.passages.row(key) is some(stored) {
      words_in(stored) is some(words)
        and legible.is_prose(words.text)
        and (if words.thread is some(name) { legible.is_line(name) })
    }
  }
}

// Returns none unless the change took back some of the story's passages.
fn next_after_take_back(before: State, after: State, id: Str) -> Int? {
  (was, now) = (try before.stories.get(id), try after.stories.get(id))
  if now.turns.size < was.turns.size { now.turns.size + 1 } else { none }
}

// Tests each story that a change has edited, as it was and as it is now.
fn all_edits(before: State, after: State, rule: fn(Story, Story) -> Bool) -> Bool {
  after.stories.all_changes(before.stories, (_, old_story, new_story) => {
    (some(was), some(now)) = (old_story, new_story) else return true
    rule(was, now)
  })
}
