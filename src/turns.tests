// These call the server directly, as anyone could.
import tasks
import server/scenarios { TestClient, anonymous, kill, start, wait }
import ./account { joined, signed_in }
import ./main { play }
import ./moderation
import ./stories

with scenarios

// Has the admin start a story, and returns its id.
pub fn started(length: Int, title: Str = "The Key") -> Text {
  signed_in("admin").send(Server.moderation.start(title, length))
}

fn holder_seen_by(writer: TestClient) -> Text? {
  writer.send(Server.stories.lobby())[0].holder?.name
}

test "of four writers who claim a story at once, one gets it" {
  play(() => {
    (id, writers) = (started(4), ["ann", "bo", "cy", "di"].map(name => joined(name)))
    simulate(only: [], () => {
      replies =
        tasks.map_index(writers.size, i => writers[i].post_call(Server.turns.claim_story(id)))
      expect replies.count(reply => reply.status() == 200) == 1
      expect replies.count(reply => reply.contains("Another writer has just claimed")) == 3
    })
  })
}

test "a writer holds one story at a time" {
  play(() => {
    (first, second, ann) = (started(4), started(4), joined("ann"))
    ann.send(Server.turns.claim_story(first))
    expect ann.send(Server.turns.claim_story(second)) fails e and e.code == "holds_another"
    ann.send(Server.turns.hand_back(first, 1))
    ann.send(Server.turns.claim_story(second))
  })
}

test "a hold lasts through a restart, and can be taken over once its time is up" {
  play(() => {
    (id, ann, bo) = (started(4), joined("ann"), joined("bo"))
    ann.send(Server.turns.claim_story(id))
    kill()
    start([])
    wait(59m)
    expect bo.send(Server.turns.claim_story(id)) fails e and e.code == "held"
    wait(2m)
    bo.send(Server.turns.claim_story(id))
    expect ann.send(Server.turns.hand_back(id, 1)) fails e and e.code == "not_holder"
    expect holder_seen_by(ann) == "bo"
  })
}

test "a visitor can't see or claim a story" {
  play(() => {
    id = started(4)
    expect anonymous().send(Server.stories.lobby()) fails e and e.kind is :signed_out
    expect anonymous().send(Server.turns.claim_story(id)) fails e and e.kind is :signed_out
  })
}
