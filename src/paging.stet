// Every list is sent in pages. A page's `next` is the `from` of the one after it.
import json { Json }
import server/http
import server/store

type PageSize = Int where 1 <= it <= 200

pub data PageWanted is http.Query { from: Text = "", limit: PageSize = 50 }

pub data Listing<Item: Owned> { items: List<Item>, next: Text? }
pub Listing<Item: Json + Owned> is Json { writes_null = true }

pub fn listing<Item: Owned>(take page: store.Page<Item>) -> Listing<Item> {
  Listing { items: take page.items, next: take page.next }
}
