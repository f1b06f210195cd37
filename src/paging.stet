// Every route that lists rows takes the same query, and replies in the same shape.
import json { Json }
import server/http
import server/store

type PageSize = Int where 1 <= it <= 1_000

pub data Wanted { from: Text = "", limit: PageSize = 100 }
pub Wanted is http.Query

// `next` is the `from` of the following page, or none on the last.
pub data Page<T> { items: List<T>, next: Text? }
pub Page<T: Json> is Json { writes_null = true }

pub fn reply<T: Owned>(take page: store.Page<T>) -> Page<T> {
  Page { items: take page.items, next: take page.next }
}
