// Stories that many scenes start from.
import server/scenarios { TestClient }
import ../tales
import ../turns
import ./accounts { joined }
import ./moves { add_passage, started }

// The writers of the three stories below, in each of which Eve has written spam.
pub data Cast { ann: TestClient, bo: TestClient, cy: TestClient, eve: TestClient }

pub fn Cast.new() -> Cast {
  Cast { ann: joined("ann"), bo: joined("bo"), cy: joined("cy"), eve: joined("eve") }
}

// Cy holds the fourth passage of six.
pub fn Cast.spam_at_end(self) -> Text {
  id = started(6)
  add_passage(@ann, id, "One.", opens: "The key")
  add_passage(@bo, id, "Two.")
  add_passage(@eve, id, "Cheap pills!", opens: "Buy pills", resolves: 1)
  @cy.send(Server.turns.claim_story(id))
  id
}

// Cy holds the fourth passage of five, and has to resolve "The key".
pub fn Cast.spam_in_middle(self) -> Text {
  id = started(5)
  add_passage(@ann, id, "One.", opens: "The key")
  add_passage(@eve, id, "Cheap pills!", opens: "Buy pills")
  add_passage(@bo, id, "Three.")
  @cy.send(Server.turns.claim_story(id))
  id
}

pub fn Cast.spam_in_tale(self) -> Text {
  id = started(3, "The Tale")
  add_passage(@eve, id, "Cheap pills!", opens: "Buy pills")
  add_passage(@ann, id, "Two.", resolves: 1)
  add_passage(@bo, id, "Three.")
  @bo.send(Server.tales.set_applause(id, 1, true))
  id
}
