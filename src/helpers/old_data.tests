// What earlier releases saved, for `play_on`. Each folder is named for what its release lacked.
// Nobody's password in them works in a test, so sign in by `with_new_password`.

// There's one story of two passages. Its title, its first passage, that one's thread and the pen
// name of its author, ann@example.com, are each just U+200E.
pub const before_legible_text = embed "../../test/data_before_legible_text/"

// Ann and Bo have finished a tale. Bo also holds passage 4 of another story, to which he was let
// back in after missing passages 2 and 3.
pub const before_reports = embed "../../test/data_before_reports/"

// Mo, an admin, has invited a@example.com as an admin, and the invitation has no saved sender. That
// was 52 days before a scene starts.
pub const before_senders = embed "../../test/data_before_senders/"
pub const code_before_senders = "eefb6148569832dfe87fb0db83ad234n"

// This release called revocations demotions. Mo, an admin, was disabled and enabled, and then
// invited a@example.com as an admin. That was 52 days before a scene starts too.
pub const before_revocations = embed "../../test/data_before_revocations/"
pub const code_before_revocations = "87e27dd3392e995a8fb4a9b208a0d39n"
