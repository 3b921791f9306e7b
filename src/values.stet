// The kinds of value that several modules share, each with the range that a request has to keep to.
import time { Date }
import server/owned

pub type Money = Decimal(2)
pub type Price = Money where 0 <= it <= 1_000_000_000

pub type Name = Text where 1 <= it.char_count() <= 100
pub type Note = Text where 1 <= it.char_count() <= 2000

// A serial number or a product's code. It's compared exactly, and can go in a URL as it is.
pub type Code = Text
  where is_code(it),
    "must be 1 to 64 letters, digits, dots, hyphens or underscores, and begin with a letter or a digit"

fn is_code(text: Str) -> Bool {
  first = text.bytes.first() else return false
  text.size <= 64
    and (first.is_letter() or first.is_digit())
    and text.bytes.all(byte => byte.is_letter() or byte.is_digit() or byte is '.' | '-' | '_')
}

pub type Serials = List<Code>
  where 1 <= it.size <= 1000 and Set.of(it).size == it.size,
    "must have 1 to 1000 serial numbers, all different"

// Reads a list's `after` and `limit` from the query string.
pub type Paging = owned.Wanted<100>

// A day counts once it has begun anywhere, and no time zone is more than 14 hours ahead of UTC.
pub fn has_begun(day: Date, now: Moment) -> Bool { day <= time.date(now + 14h) }
