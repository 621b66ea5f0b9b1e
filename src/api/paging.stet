// How lists are sent in pages.
import json { Json }
import server/http
import server/store
import ../history { Name }

pub type PageSize = Int where 1 <= it <= 200
pub data Paging is http.Query { cursor: Text = "", limit: PageSize = 50 }

// `next` is the cursor for the following page, and is null on the last one.
pub data Listing<T> { items: List<T>, next: Text? }
pub Listing<T: Json> is Json { writes_null = true }

pub fn listing<T: Owned>(take page: store.Page<T>) -> Listing<T> {
  Listing { items: page.items, next: page.next }
}

// These are listed by name. The store's own cursor would also have the number of the last item's
// version, and a newer one would come after it, so theirs has just the name.
pub type Named = trains | closures

// The name that a page comes after. The store starts from the top for a cursor that isn't its own.
pub fn Named.last_seen(self, wanted: Paging) -> Name? {
  Name.of(try wanted.cursor.strip_prefix("{@name}."))
}

pub fn Named.listing<T: Owned>(
  self,
  take page: store.Page<T>,
  name_of: fn(T) -> Text,
) -> Listing<T> {
  if page.next is none { return Listing { items: page.items, next: none } }

  last = name_of(page.items.last() else panic("only the last page can be empty"))
  Listing { items: page.items, next: "{@name}.{last}" }
}
