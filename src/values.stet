// The kinds of value that several modules share, each with the range that a request has to keep to.
import server/owned

pub type Money = Decimal(2)
pub type Price = Money where 0 <= it <= 1_000_000_000

pub type Name = Text where 1 <= it.char_count() <= 100

// Reads a list's `after` and `limit` from the query string.
pub type Paging = owned.Wanted<100>
