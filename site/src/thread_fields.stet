// The part of the writing desk where threads are resolved and opened.
//
// A draft may be from before a strike, so it isn't sent as it stands. Its radio buttons only set
// `picked_id`. `chosen_thread` works out from that what the desk shows now, and `fill_in_threads`
// sends the same.
import editing { Draft }
import ../../src/turns { Desk, OpenThread, Submission }
import ./report_menu { ReportMenu }
import ./story_parts { thread_color }

// The compulsory thread, or else the writer's pick if that's still open.
fn chosen_thread(desk: Desk, draft: Draft<Submission>) -> OpenThread? {
  if desk.room.must_resolve_oldest() { return desk.threads.first() }
  desk.threads.first_where(thread => thread.id == draft.picked_id.text())
}

fn offers_new_thread(desk: Desk) -> Bool {
  desk.room.may_open(also_resolves: not desk.threads.is_empty())
}

// Makes the draft say of threads just what the desk shows. Call this just before sending it.
pub fn fill_in_threads(desk: Desk, edit draft: Draft<Submission>) {
  // A blank passage isn't sent, and an edit would have it listed among the unsent words.
  if draft.text.text().is_empty() { return }
  thread = chosen_thread(desk, draft)
  draft.resolves.set(thread?.opened_in)
  draft.resolves_id.set(thread?.id)
  if not offers_new_thread(desk) { draft.opens.set(none) }
}

pub view ResolveChoice(id: Str, desk: Desk, edit draft: Draft<Submission>) {
  live is_compulsory = desk.room.must_resolve_oldest()

  <fieldset>
    <legend class="eyebrow">"Resolve a thread"</legend>
    if @is_compulsory {
      <p class="alert warning">
        "The ending is near, so your passage has to resolve the oldest thread."
      </p>
    }
    for index, thread in desk.threads {
      <div class="thread-row">
        <label class="choice thread {thread_color(thread.opened_in)}">
          // A compulsory thread stays out of the draft, since a strike can make it optional again.
          if @is_compulsory {
            <input type="radio" checked={index == 0} disabled={index > 0} aria-label={thread.text}/>
          } else {
            <input
              type="radio"
              value={thread.id}
              checked={edit @draft.picked_id}
              aria-label={thread.text}
            />
          }
          <span>
            <strong>{thread.text}</strong><small>"Open since passage {thread.opened_in}"</small>
          </span>
        </label>
        <ReportMenu
          id={id}
          number={thread.opened_in}
          mark={thread.mark}
          subject="the thread {thread.text}"
        />
      </div>
    }
    if desk.threads.is_empty() {
      <p class="muted">"No thread is open."</p>
    } else if not @is_compulsory {
      if chosen_thread(desk, @draft) is none {
        <p class="muted">"If your passage settles one, choose it."</p>
      } else {
        <p>
          <button type="button" class="link" on.click={@draft.picked_id.set(none)}>
            "Not this time"
          </button>
        </p>
      }
    }
  </fieldset>
}

pub view NewThreadField(desk: Desk, edit draft: Draft<Submission>) {
  <div>
    if offers_new_thread(desk) {
      <label>
        <span class="eyebrow">"Open a thread"</span>
        <input
          value={edit @draft.opens}
          aria-label="Open a thread"
          placeholder="Such as “Who sent the letter?”"
          autocomplete="off"
        />
        <small>
          if desk.room.may_open(also_resolves: false) {
            "If you like, name something that a later writer has to explain."
          } else {
            "There's only room for a new thread if you resolve one too."
          }
        </small>
      </label>
    } else {
      <p class="muted">"It's too late to open a new thread."</p>
    }
  </div>
}
