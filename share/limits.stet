// In characters. The writing desk counts toward this, and the server refuses more.
pub const max_passage_size = 2_000

// In characters. The search box refuses more, and so does the server.
pub const max_search_size = 80
