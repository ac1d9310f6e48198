// Every list that can grow is sent a page at a time.
import json { Json }
import server/http
import server/store

type PageSize = Int where 1 <= it <= 200

// Which page of a list to send. `from` is the `next` of the page before.
pub data PageQuery is http.Query { from: Text = "", limit: PageSize = 50 }

pub data Paged<T> { items: List<T>, next: Text? }
pub Paged<T: Json> is Json { writes_null = true }

pub fn paged<T: Owned>(take page: store.Page<T>) -> Paged<T> {
  Paged { items: take page.items, next: take page.next }
}
