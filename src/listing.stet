// What the lists of readings, hand counts and outages have in common.
import server/http
import server/store { Iter, Order, Page, Place, Prefix, SavedKey }
import ./layout { Layout }
import ./state { State }
import ./window { PageSize, Window }

// The query for a page of stored rows.
pub data Paging is http.Query {
  from: Moment?,
  to: Moment?,
  cursor: Text = "",
  limit: PageSize = 1_000,
}

// Returns the page that's wanted of a garage's rows, which are in time order. `key_at` gives the
// key at which an instant's rows begin. Fails with 400 if the period is impossible, or else with
// 404 if there's no such garage.
pub fn Paging.page_of<K: SavedKey, V: Copy + Owned, In: Place<V>, O: Order<K, V, In>, Item: Owned>(
  self,
  state: State,
  garage: Str,
  take rows: Iter<K, V, In, O>,
  key_at: fn(Moment) -> Prefix<O.Key>,
  view: fn(State, Layout, K, V) -> Item,
) -> Page<Item> {
  period = Window(@from, @to)
  layout = state.layout(garage)
  if period.from is some(from) { rows = rows.from(key_at(from)) }
  if period.to is some(to) { rows = rows.before(key_at(to)) }
  rows.page(@cursor, @limit, (key, row) => view(state, layout, key, row))
}
