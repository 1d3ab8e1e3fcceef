// These calls are written out as JSON, since the page's types wouldn't let them be made.
import server/scenarios { Reply, anonymous }
import ./account { joined, signed_in }
import ./main { play }
import ./turns { started }
import ./stories

with scenarios

fn is_refused(reply: Reply, reason: Str) -> Bool {
  reply.status() == 400 and reply.contains(reason)
}

test "the server itself refuses illegible passages and threads, and the writer keeps their turn" {
  play(() => {
    (id, ann) = (started(4), joined("ann"))
    ann.send(Server.turns.claim_story(id))
    for (submission, reason) in [
      (`{"text":"\u200e"}`, "A passage needs"),
      (`{"text":"Mara climbed.","opens":"\u3164 \u2800"}`, "A thread needs"),
      (`{"text":"a\u0000b"}`, "A passage can't"),
      (`{"text":"Mara climbed.\f"}`, "A passage can't"),
      (`{"text":"Mara climbed.","opens":"a\nb"}`, "A thread can't"),
    ] {
      body = "\{\"id\":\"{id}\",\"number\":1,\"submission\":{submission}}"
      expect is_refused(ann.post("/_calls/turns/write", body), reason)
    }

    text = "Mara climbed.\r\n\tمی\u{200C}روم"
    ann.send(Server.turns.write(id, 1, turns.Submission { text }))
    expect ann.send(Server.stories.progress(id)).legs[0].text == text
  })
}

test "the server itself refuses illegible titles and pen names" {
  play(() => {
    admin = signed_in("admin")
    (text, reason) = each((`"\u00ad"`, "character that shows"), (`"a\nb"`, "control characters"))
    for (client, path, body) in [
      (admin, "moderation/start", `{"title":TEXT,"length":4}`),
      (
        anonymous(),
        "account/join",
        `{"name":TEXT,"email":"a@example.com","password":"a-password"}`,
      ),
      (admin, "people/invite", `{"name":TEXT,"email":"a@example.com","role":"writer"}`),
      (admin, "account/rename", `{"name":{"was":"Admin","now":TEXT}}`),
    ] {
      expect is_refused(client.post("/_calls/{path}", body.replace("TEXT", text)), reason)
    }
  })
}
