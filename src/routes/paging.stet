import server/http

type Limit = Int where 1 <= it <= 1_000

// The query of a route that lists rows. `from` is the `next` of the page before.
pub data Paging is http.Query { from: Text = "", limit: Limit = 100 }
