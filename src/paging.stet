// What the pages of receipts and of entries have in common: `limit` and `next`.
import ./fields { read_digits }

const max_limit = 500

pub type PageLimit = Int where 1 <= it <= max_limit

// A query's numbers are read as text because only digits are allowed, and an Int would take a sign.
pub const default_limit = "100"

pub fn read_limit(text: Str) -> PageLimit { read_digits(text, 1, max_limit) }

// Returns a page's items, and its `next`. `find(count)` gives the first `count` rows that the page
// could have, with their ids, and `show` makes an item of each.
pub fn page_of<Row: Owned, Item: Owned>(
  limit: PageLimit,
  find: fn(Size) -> List<(Int, Row)>,
  show: fn(Int, Row) -> Item,
) -> (List<Item>, Int?) {
  found = find(limit + 1)  // The extra one tells whether more follow.
  next = if found.size > limit { some(found[limit - 1].0) } else { none }
  (found.first_items(limit).map(((id, row)) => show(id, row)), next)
}
