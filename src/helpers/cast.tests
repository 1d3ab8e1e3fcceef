// Stories that many scenes start from.
import server/scenarios { TestClient }
import ../tales
import ../turns
import ./accounts { joined, signed_in }
import ./moves { add_passage, shut_out, started }

// The people in the stories below. Where there's spam, Eve has written it.
pub data Cast {
  admin: TestClient,
  ann: TestClient,
  bo: TestClient,
  cy: TestClient,
  eve: TestClient,
}

pub fn Cast.new() -> Cast {
  Cast {
    admin: signed_in("admin"),
    ann: joined("ann"),
    bo: joined("bo"),
    cy: joined("cy"),
    eve: joined("eve"),
  }
}

// Cy holds the fourth passage of six.
pub fn Cast.spam_at_end(self) -> Text {
  id = started(6)
  add_passage(@ann, id, "One.", opens: "The key")
  add_passage(@bo, id, "Two.")
  add_passage(@eve, id, "Cheap pills!", opens: "Buy pills", resolves: 1)
  @cy.send(Server.turns.claim_story(id))
  id
}

// Cy holds the fourth passage of five, and has to resolve "The key".
pub fn Cast.spam_in_middle(self) -> Text {
  id = started(5)
  add_passage(@ann, id, "One.", opens: "The key")
  add_passage(@eve, id, "Cheap pills!", opens: "Buy pills")
  add_passage(@bo, id, "Three.")
  @cy.send(Server.turns.claim_story(id))
  id
}

pub fn Cast.spam_in_tale(self) -> Text {
  id = started(3, "The Tale")
  add_passage(@eve, id, "Cheap pills!", opens: "Buy pills")
  add_passage(@ann, id, "Two.", resolves: 1)
  add_passage(@bo, id, "Three.")
  @bo.send(Server.tales.set_applause(id, 1, true))
  id
}

// Five passages of eight are written, the last by Ann.
pub fn Cast.bo_shut_out(self) -> Text {
  id = started(8)
  shut_out(id, @bo, @ann, @cy)
  id
}
