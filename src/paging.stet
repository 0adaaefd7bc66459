// How every list is asked for and sent.
import crc
import error
import json { Json }
import server/http
import server/store

pub type PageSize = Int where 1 <= it <= 200

// `from` is the previous page's `next`.
pub data Wanted is http.Query { from: Text = "", limit: PageSize = 50 }

pub data Page<T> { items: List<T>, next: Text? }
pub Page<T: Json> is Json { writes_null = true }

// Where a page of one list starts. The store takes a position that it can't read for the first
// page, so a `next` is its position and a checksum of that and the list's name. Checking one reads
// no rows, so it tells a buyer nothing. If you change a list's order, change its name too.
pub type Cursor { list: Text, pub readonly position: Text }

fn next_for(list: Str, position: Str) -> Text {
  "{position}.{crc.crc32(0, "{list} {position}").hex(8)}"
}

pub fn Cursor.read(
  list: Str,
  from: Str,
  refusal: error.Sentence = "must be the `next` of an earlier page of this list",
) -> Cursor {
  (position, _) = from.cut_last('.')
  if not from.is_empty() and from != next_for(list, position) {
    fail error.with_field(error.bad_request(refusal), "from")
  }

  Cursor { list, position }
}

// The page that the store found at this cursor's position.
pub fn Cursor.page<T: Owned>(self, take found: store.Page<T>) -> Page<T> {
  next = found.next.map(position => next_for(@list, position))
  Page { items: take found.items, next }
}
