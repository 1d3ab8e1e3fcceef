// Plays generated games through the mutations, and judges each as a whole. That finds a run of
// moves that's unfair even though each move is allowed.
import calls { CallError }
import server/backend { fake_user }
import server/saved_state { fake_tx }
import ./judging { CaseKey }
import ./moderation
import ./reports
import ./state { State }
import ./story { new_story }
import ./turns { Submission }

type Writer = ann | bo | cy | di
type Minutes = Int where 0 <= it <= 70
type Move = claim_it(Writer) | write | hand_back | free | wait(Minutes)

// One try at claiming the story. `holder` had it just before, `refusal` is an error's code, and
// `shown` is the passage that was then on the writer's desk.
data Attempt { writer: Text, number: Int, at: Moment, holder: Text?, refusal: Text?, shown: Text? }

// The story has turns of an hour.
type Game { db: State, now: Moment = Moment.epoch(), attempts: List<Attempt> = [] }

fn played(moves: [Move]) -> Game {
  var game = Game { db: State {} }
  game.db.stories.insert("key", new_story(12))
  for move in moves { game.make(move) }

  game
}

fn Game.make(edit self, move: Move) {
  var story = @db.stories.get("key") else panic("it's never deleted")
  (number, holder) = (story.next_number(), story.hold?.writer_id)
  match move {
    :claim_it(writer) => {
      refusal = @try_claim(writer.name)
      shown = turns.desk(fake_user(writer.name), @db, "key")?.last_passage
      @attempts.push(Attempt { writer: writer.name, number, at: @now, holder, refusal, shown })
    }
    :write => if holder is some(writer) {
      var tx = fake_tx(writer, @now)
      turns.write(fake_user(writer), edit @db, edit tx, "key", number, Submission {
        text: "{number}",
      })
    }
    :hand_back => if holder is some(writer) {
      turns.hand_back(fake_user(writer), edit @db, "key", number)
    }
    :free => {
      story.free()
      @db.stories.put("key", story)
    }
    :wait(minutes) => @now += 1m * minutes
  }
}

fn Game.try_claim(edit self, writer: Str) -> Text? {
  var tx = fake_tx(writer, @now)
  turns.claim_story(fake_user(writer), edit @db, edit tx, "key") catch CallError(e) {
    return e.code
  }

  none
}

fn Game.try_letting_in(edit self, writer: Str) -> Bool {
  moderation.let_back_in_as(edit @db, "mo", "key", writer) catch _ { return false }
  true
}

test "for each passage, a writer keeps the others out for one turn and no longer" (
  moves: List<Move>,
) {
  attempts = played(moves).attempts
  for i, attempt in attempts {
    if attempt.refusal is some(code) and code != "held" { continue }
    holders_claims = attempts[..i].filter(earlier => {
      earlier.refusal is none
        and earlier.writer == attempt.holder
        and earlier.number == attempt.number
    })

    is_in_time = holders_claims.first() is some(first) and attempt.at < first.at + 1h
    if not is_in_time { expect attempt.refusal is none }
    if is_in_time and holders_claims.size == 1 { expect attempt.refusal == "held" }
  }
}

type Ending = written | handed_back | freed | left_to_run_out

// Single moves would seldom get far into the story.
fn whole_turns(rounds: [(Writer, Ending)]) -> List<Move> {
  var moves = List<Move>()
  for (writer, ending) in rounds {
    moves.push(:claim_it(writer))
    moves.push(match ending {
      :written => :write
      :handed_back => :hand_back
      :freed => :free
      :left_to_run_out => :wait(60)
    })
  }

  moves
}

test "a writer is kept out just when they've read two passages and followed on from neither" (
  rounds: List<(Writer, Ending)>,
) {
  game = played(whole_turns(rounds))
  story = game.db.stories.get("key") else panic("it's never deleted")
  for i, attempt in game.attempts {
    if attempt.refusal is some("finished") | some("wrote_last") { continue }
    spare_looks = game.attempts[..i].filter(earlier => {
      earlier.writer == attempt.writer
        and earlier.number < attempt.number
        and story.author_of(earlier.number) != earlier.writer
    })

    read_for_nothing = Set.of(spare_looks.filter_map(look => look.shown)).size
    expect (attempt.refusal == "seen_too_much") == (read_for_nothing >= 2)

    // So this never leaves a story with nobody who may go on.
    if story.author_of(attempt.number - 2) == attempt.writer {
      expect attempt.refusal != "seen_too_much"
    }
  }
}

// What happens to Ann next. Bo and Cy write whatever she doesn't.
type Event = writes | misses | sits_out | is_let_in | is_let_in_while_holding

test "each letting-in shows a writer just one more passage that they don't follow on from" (
  events: List<Event>,
) {
  var game = played([:claim_it(:bo), :write]), spare_looks = 2
  for event in events {
    story = game.db.stories.get("key") else panic("it's never deleted")
    if story.is_finished() { break }
    if event is :is_let_in {
      expect game.try_letting_in("ann") == (spare_looks == 0)
      spare_looks = max(spare_looks, 1)
      continue
    }

    if event is not :sits_out {
      game.make(:claim_it(:ann))
      has_looked = game.attempts.last()?.shown is not none
      expect has_looked == (spare_looks > 0)
      desk = turns.desk(fake_user("ann"), game.db, "key")
      if has_looked { expect desk?.is_last_chance == (spare_looks == 1) }
      if has_looked and event is :is_let_in_while_holding { expect not game.try_letting_in("ann") }
      if has_looked and event is not :writes { spare_looks -= 1 }
      game.make(if event is :writes { :write } else { :wait(60) })
    }

    game.make(:claim_it(if story.turns.last()?.author_id == "bo" { :cy } else { :bo }))
    game.make(:write)
  }
}

// ## Games with strikes

// What a writer does with a story that they've claimed. Mo strikes, and Di is a moderator too.
type Deed = writes | hands_back | has_last_struck | has_last_shown_to_di

// A plain account of a game, kept by the rules in NOTES.md. Everyone who is shut out is let back
// in.
type Ledger {
  authors: List<Text> = [],
  claims: List<(Text, Int)> = [],
  lettings_in: List<Text> = [],
  has_di_peeked: Bool = false,
}

fn Ledger.refusal(self, writer: Str) -> Text? {
  if @authors.size == 12 { return "finished" }
  if writer == "di" and @has_di_peeked { return "has_peeked" }
  if @authors.last() == writer { return "wrote_last" }
  missed = @claims.count(((claimant, number)) => {
    claimant == writer and 2 <= number <= @authors.size and @authors[number - 1] != writer
  })

  if missed >= 2 + @lettings_in.count(it => it == writer) { "seen_too_much" } else { none }
}

// Reports the passage, unless this writer already has, and returns its case.
fn Game.case_for(edit self, writer: Str, number: Int) -> CaseKey {
  if not @db.reported.has(("key", number, writer)) {
    var tx = fake_tx(writer, @now)
    reports.report(fake_user(writer), edit @db, edit tx, "key", number, :spam)
  }

  case_id = @db.cases.get(("key", number))?.id else panic("nothing is dismissed")
  CaseKey { story_id: "key", number, case_id }
}

// Compares each claim's refusal and deadline with the ledger's.
fn play_by_ledger(rounds: [(Writer, Deed)]) -> Ledger {
  var game = played([]), ledger = Ledger {}
  for (player, deed) in rounds {
    writer = Text(player.name)
    number = ledger.authors.size + 1
    refusal = game.try_claim(writer)
    expect refusal == ledger.refusal(writer)
    if refusal == "seen_too_much" {
      expect game.try_letting_in(writer)
      ledger.lettings_in.push(writer)
    }

    if refusal is not none { continue }
    is_first = not ledger.claims.has((writer, number))
    expect game.db.stories.get("key")?.hold?.until
      == if is_first { game.now + 1h } else { game.now }
    if is_first { ledger.claims.push((writer, number)) }
    match deed {
      :writes => {
        game.make(:write)
        ledger.authors.push(writer)
      }
      :has_last_struck if number > 1 => {
        key = game.case_for(writer, number - 1)
        judging.strike_as(edit game.db, "mo", key)
        _ = ledger.authors.pop()
        ledger.claims.retain(it => it.1 < number)
      }
      :has_last_shown_to_di if number > 1 and ledger.authors.last() != "di" => {
        key = game.case_for(writer, number - 1)
        game.make(:hand_back)
        judging.show_words_as(edit game.db, "di", key, game.now)
        ledger.has_di_peeked = true
      }
      else => game.make(:hand_back)
    }
  }

  ledger
}

test "however passages are struck and shown, each claim goes as a plain ledger says" (
  rounds: List<(Writer, Deed, Writer)>,
) {
  // The extra passages keep the strikes from emptying the story.
  _ = play_by_ledger(rounds.flat_map(((writer, deed, next)) => [
    (writer, deed),
    (next, Deed.writes),
  ]))
}

test "a letting-in is still good for a third missed turn when a strike has forgotten the second" {
  ledger = play_by_ledger([
    (:bo, :writes), (:ann, :hands_back), (:cy, :writes), (:bo, :writes),
    (:ann, :hands_back), (:cy, :writes),
    (:ann, :writes),  // She's shut out, and let back in.
    (:bo, :has_last_struck), (:cy, :has_last_struck),
    (:ann, :hands_back), (:bo, :writes), (:ann, :hands_back), (:cy, :writes),
    (:ann, :writes),  // Only now is she shut out again.
  ])
  expect ledger.lettings_in == ["ann", "ann"] and ledger.authors == ["bo", "cy", "bo", "cy"]
}
