// How a moderator is shown a writer. Pen names needn't be unique, so the address goes beside each.
import ../../src/moderation { Account }

pub view WriterAccount(account: Account) {
  <span class="pen-name">{account.name}</span>
  <span class="address muted">{account.email}</span>
}

// The same as text, for a table to sort and search by.
pub fn describe(account: Account) -> Text { "{account.name} ({account.email})" }
