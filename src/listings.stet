// What the lists of investigations and of traces have in common.
import server/http

pub type Limit = Int where 1 <= it <= 200

// Asks for part of a list. `from` is the `next` that came with the part before it.
pub data ListQuery is http.Query { from: Text = "", limit: Limit = 50 }
