// How lists are sent in pages.
import json { Json }
import server/http
import server/store
import ../history { Name, Version }

// The most items on a page. It's also the most names that a page goes through, however few of them
// have an item, so that a request's cost doesn't grow with the timetable.
const max_page = 200

pub type PageSize = Int where 1 <= it <= max_page
pub data Paging is http.Query { cursor: Text = "", limit: PageSize = 50 }

// `next` is the cursor for the following page, and is null on the last one.
pub data Listing<T> { items: List<T>, next: Text? }
pub Listing<T: Json> is Json { writes_null = true }

pub fn listing<T: Owned>(take page: store.Page<T>) -> Listing<T> {
  Listing { items: page.items, next: page.next }
}

// These are listed by name. The store's own cursor would also have the number of the last item's
// version, and a newer one would come after it, so theirs has just the name.
pub type Named = trains | closures

// The versions that now stand, in the order of their names.
pub type ByName<V: Copy + Owned> = store.Iter<Int, Version<V>, store.InMemory, store.ByIndex<Text>>

// `item_of` returns none for a train or a closure that isn't in the list.
pub fn Named.page<V: Copy + Owned, T: Owned>(
  self,
  rows: ByName<V>,
  wanted: Paging,
  item_of: fn(Version<V>) -> T?,
) -> Listing<T> {
  first = @first_name(rows, wanted.cursor) else return Listing { items: [], next: none }
  var last_searched = first, listed = List<Name>()
  page = rows.from(first).limit(max_page).page("", wanted.limit, (_, version) => {
    last_searched = version.name
    item = try item_of(version)
    listed.push(version.name)
    item
  })

  // A page ends at its last item if it's full, and otherwise where the search did.
  last = if page.next is none { last_searched } else { listed[page.items.size - 1] }
  has_more = name_after(rows, last) is not none
  Listing { items: page.items, next: if has_more { "{@name}.{last}" } else { none } }
}

// The name at which this cursor's page begins, or none if there are no more.
fn Named.first_name<V: Copy + Owned>(self, rows: ByName<V>, cursor: Str) -> Name? {
  if cursor.strip_prefix("{@name}.") is some(rest) and Name.of(rest) is some(last_seen) {
    return name_after(rows, last_seen)
  }

  // An older release gave out the store's own cursors, which only the store can read. For any other
  // text, it starts from the top.
  rows.page(cursor, 1, (_, version) => version.name).items.first()
}

fn name_after<V: Copy + Owned>(rows: ByName<V>, name: Name) -> Name? {
  rows.after(name).page("", 1, (_, version) => version.name).items.first()
}
