// The rules that every change to the State has to keep. Each subject has a file in rules/, which
// lists its rules and then gives their conditions. What's true of a single story at rest is claimed
// on its type, in story.stet.
//
// Every `guard_rule` and `keeps_rule` is checked at run time, and the `proved require` that follows
// a `keeps_rule` has it proved of every mutation too. The prover only carries those lines up to the
// mutations because `rules` and `invariants` each end with one of their own.
part of state

import server/members { Members }
import ../share/legible
import ./access
import ./roles { Role }
import ./secrets { words_in }

pub State is saved_state.Stored {
  keeps_members = true
  keeps_jobs = true
  staff_role = Role.moderator.rank()  // The lowest rank for an export that takes `Staff`.

  // This runs after every change, whichever mutation, job or sign-up made it. If a rule is broken,
  // nothing is saved, and the first that's broken is the one that's logged.
  fn rules(before: State, after: State, edit tx: Tx) {
    // A new table won't compile until it's listed here. Give it its rules too.
    State {
      names: _,
      stories: _,
      passages: _,
      claimed: _,
      forgiven: _,
      opened: _,
      applause: _,
      cases: _,
      reported: _,
      peeked: _,
      inviters: _,
      revocations: _,
    } = after

    is_moderator = tx.role >= Role.moderator.rank()
    change = Change { before, after, user_id: tx.user_id, is_moderator, time: tx.now }
    check_pen_names(change, edit tx)
    check_invitations(change, edit tx)
    check_stories(change, edit tx)
    check_passages(change, edit tx)
    check_strikes(change, edit tx)
    check_reports(change, edit tx)
    check_holds(change, edit tx)
    check_claims(change, edit tx)
    check_tales(change, edit tx)

    if not tx.skips_proof {
      proved require if before.is_valid() { after.is_valid() }
    }
  }

  // These are about the rows themselves, whoever saved them. So this runs after every change, and
  // also with an empty `before` when the server starts on rows that another release saved.
  fn invariants(before: State, after: State, edit checks: Checks) {
    check_matching_rows(before, after, edit checks)
    check_applause_rows(before, after, edit checks)
    check_case_rows(before, after, edit checks)
    proved require if before.is_valid() and checks.have_passed() { after.is_valid() }
  }
}

pub proof fn new_state_is_valid() { claim State {}.is_valid() and State {}.has_no_stray_case() }

// One change to the State, and who made it when.
data Change {
  before: read State,
  after: read State,
  user_id: Text,
  is_moderator: Bool,
  time: Moment,
}

// Tests each story that the change has edited, as it was and as it is now.
fn Change.all_edits(self, rule: fn(Story, Story) -> Bool) -> Bool {
  @after.stories.all_changes(@before.stories, (_, old_story, new_story) => {
    (some(was), some(now)) = (old_story, new_story) else return true
    rule(was, now)
  })
}
