// In characters. The writing desk counts toward this, and the server refuses more.
pub const max_passage_size = 2_000
