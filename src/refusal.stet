// Why the game may refuse a move, in words for the writer.
import calls { CallError }

pub table Refusal     | message: Str {
  finished            | "That story has just been finished."
  wrote_last          | "You wrote the last passage, so someone else has to write the next."
  already_yours       | "You already hold this story."
  seen_too_much       | "You've missed too many turns in this story. A moderator can let you back in."
  has_peeked          | "You've read a reported passage of this story, so you can't claim it."
  not_shut_out        | "That writer isn't shut out. Another moderator may have let them back in."
  held                | "Another writer has just claimed this story."
  holds_another       | "You can hold one story at a time. Write your passage or hand that story back first."
  not_holder          | "You no longer hold this story."
  thread_not_open     | "That thread isn't open."
  must_resolve_oldest | "The ending is near, so this passage has to resolve the oldest thread."
  no_room_for_thread  | "Too few passages remain to resolve another thread."
  already_reported    | "You've already reported that passage."
  no_open_report      | "That report isn't open. Another moderator may have decided it."
  holds_reported      | "You can't be shown the words while you hold that story."
}

pub fn Refusal.for_page(self) -> CallError { calls.invalid(@message).with_code(@name) }
