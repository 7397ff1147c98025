// The routes for attendants' hand counts.
import error
import json { Json }
import server/http { Created, Reply, Request, Response }
import server/verbs { Verbs }
import ./access { Attendant }
import ./layout { Id, Layout }
import ./listing { Paging }
import ./state { database, Cars, HandCount, State, Withdrawal, check_count }

pub fn add_routes(edit router: http.Router<Text>) {
  router.write("POST /garages/:garage/counts", post)
  router.write("DELETE /garages/:garage/counts/:id", withdraw)
  router.read("GET /garages/:garage/counts", list)
}

// Without an area, it's a count of the whole garage. Without a time, it was made just now.
data NewCount is Json { area: Id?, cars: Cars, at: Moment? }

data CountView is Json {
  id: Text,
  area: Text,
  at: Moment,
  cars: Int,
  by: Text,
  withdrawn_at: Moment?,
  withdrawn_by: Text?,
}

fn view(state: State, layout: Layout, key: (Text, Text), count: HandCount) -> CountView {
  withdrawal = state.count_withdrawals.get(key)
  CountView {
    id: key.1,
    area: layout.areas[count.area].id,
    at: count.at,
    cars: count.cars,
    by: count.by,
    withdrawn_at: withdrawal?.at,
    withdrawn_by: withdrawal?.by,
  }
}

fn post(attendant: Attendant, request: Request, garage: Id, new: NewCount) -> Response {
  database.write(request, attendant.caller, (state, tx) => {
    layout = state.layout(garage)
    area = layout.find_area(new.area)
    count = HandCount { area, at: new.at else tx.now, cars: new.cars, by: tx.user_id }
    check_count(count, layout, tx.now)
    if state.same_count(garage, count) is some((key, other)) {
      return http.json_of(200, view(state, layout, key, other))
    }

    key: (Text, Text) = (garage, tx.new_id())
    state.add_count(layout, key, count)
    state.check_quotas(garage)
    Created(view(state, layout, key, count)).respond()
  })
}

// A mistaken count stops affecting the history, but stays on the list.
fn withdraw(attendant: Attendant, request: Request, garage: Id, id: Str) -> Response {
  database.write(request, attendant.caller, (state, tx) => {
    key: (Text, Text) = (garage, id)
    attendant.permit_withdrawal(error.found(state.counts.get(key)))
    state.withdraw_count(key, Withdrawal { at: tx.now, by: tx.user_id })
    http.empty(204)
  })
}

data Counts { counts: List<CountView>, next: Text? }
Counts is Json { writes_null = true }

fn list(_: Attendant, request: Request, garage: Id, wanted: Paging) -> Counts {
  database.read(request, state => {
    rows = state.counts.all_by(it => it.time).under(garage)
    page = wanted.page_of(state, garage, rows, at => (garage, at), view)
    Counts { counts: page.items, next: page.next }
  })
}
