// The moves that scenes make in a story, by calling the server directly.
import calls { ExportCall, Seen }
import server/scenarios { TestClient }
import ../judging { CaseKey }
import ../moderation { Status }
import ../new_text { NewThread }
import ../reports
import ../state { Reason }
import ../stories
import ../turns { Desk, Submission }
import ./accounts { signed_in }

// Has the admin start a story, and returns its id.
pub fn started(length: Int, title: Str = "The Key") -> Text {
  signed_in("admin").send(Server.moderation.start(title, length))
}

// Claims a story, and returns the call that would add this passage to it.
pub fn ready_to_write(
  writer: TestClient,
  id: Str,
  text: Str,
  opens: Str = "",
  resolves: Int? = none,
) -> ExportCall<()> {
  writer.send(Server.turns.claim_story(id))
  submission = Submission { text, opens: NewThread.of(opens), resolves }
  Server.turns.write(id, desk_of(writer, id).number, submission)
}

pub fn add_passage(writer: TestClient, id: Str, text: Str, opens: Str = "", resolves: Int? = none) {
  writer.send(ready_to_write(writer, id, text, opens, resolves))
}

pub fn claim_and_hand_back(writer: TestClient, id: Str) {
  writer.send(Server.turns.claim_story(id))
  writer.send(Server.turns.hand_back(id, desk_of(writer, id).number))
}

pub fn desk_of(writer: TestClient, id: Str) -> Desk {
  writer.send(Server.turns.desk(id)) else panic("they don't hold it")
}

// Its number of passages, its number of open threads, and its holder.
pub fn standing(reader: TestClient, id: Str) -> (Int, Int, Text?) {
  story = reader.send(Server.stories.progress(id)).summary
  (story.written, story.open_threads, story.holder?.name)
}

// Writes the first five passages, of which `bo` misses the second and the last.
pub fn shut_out(id: Str, bo: TestClient, ann: TestClient, cy: TestClient) {
  add_passage(ann, id, "One.")
  claim_and_hand_back(bo, id)
  add_passage(cy, id, "Two.")
  add_passage(bo, id, "Three.")
  add_passage(cy, id, "Four.")
  claim_and_hand_back(bo, id)
  add_passage(ann, id, "Five.")
}

// ## Moderating

// The newest story, as a moderator sees it now.
pub fn seen_by(moderator: TestClient) -> Seen<Status> {
  Seen.of(moderator.send(Server.moderation.list())[0].status)
}

pub fn send_report(writer: TestClient, id: Str, number: Int, reason: Reason = :spam) {
  writer.send(Server.reports.report(id, number, reason))
}

// The case that has waited longest.
pub fn first_case(judge: TestClient) -> CaseKey { judge.send(Server.judging.list())[0].key }

pub fn report_and_strike(reporter: TestClient, judge: TestClient, id: Str, number: Int) {
  send_report(reporter, id, number)
  judge.send(Server.judging.strike(first_case(judge)))
}
