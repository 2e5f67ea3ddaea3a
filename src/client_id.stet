// What tells one client from another.
must only panic explicitly

// An id belongs to its user, so two users with the same one are two clients. There's no user if
// the broker has no users file.
pub data ClientId { user: Text? = none, id: Text }

// Names the client for the log. Without some words before it, even a plain id would be quoted.
pub fn ClientId.named_after(self, words: Literal) -> LogLine {
  if @user is some(name) { "{words} {@id} (user {name})" } else { "{words} {@id}" }
}
