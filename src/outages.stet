// The routes for the office's record of counters' outages.
import error
import json { Json }
import server/http { Created, Reply, Request, Response }
import server/verbs { Verbs }
import ./access { Office }
import ./downtime { Outage }
import ./layout { Id, Layout }
import ./listing { Paging }
import ./state { database, State, Withdrawal, check_outage }

pub fn add_routes(edit router: http.Router<Text>) {
  router.write("POST /garages/:garage/outages", post)
  router.write("POST /garages/:garage/outages/:id/end", end)
  router.write("DELETE /garages/:garage/outages/:id", withdraw)
  router.read("GET /garages/:garage/outages", list)
}

data NewOutage is Json { lane: Id, from: Moment, to: Moment? }

data OutageView is Json {
  id: Text,
  lane: Text,
  from: Moment,
  to: Moment?,
  withdrawn_at: Moment?,
  withdrawn_by: Text?,
}

fn view(state: State, layout: Layout, key: (Text, Text), posted: Outage) -> OutageView {
  Outage { lane, from, to } = state.with_end(key, posted)
  withdrawal = state.outage_withdrawals.get(key)
  OutageView {
    id: key.1,
    lane: layout.lanes[lane].id,
    from,
    to,
    withdrawn_at: withdrawal?.at,
    withdrawn_by: withdrawal?.by,
  }
}

fn post(office: Office, request: Request, garage: Id, new: NewOutage) -> Response {
  database.write(request, office.caller, (state, tx) => {
    layout = state.layout(garage)
    outage = Outage { lane: layout.find_lane(new.lane), from: new.from, to: new.to }
    check_outage(outage, tx.now)
    if state.same_outage(garage, outage) is some((key, other)) {
      return http.json_of(200, view(state, layout, key, other))
    }

    key: (Text, Text) = (garage, tx.new_id())
    state.add_outage(key, outage)
    state.check_quotas(garage)
    Created(view(state, layout, key, outage)).respond()
  })
}

// Without a time, or without any body, the outage ends now.
data Ending is Json { to: Moment? }

fn end(
  office: Office,
  request: Request,
  garage: Id,
  id: Str,
  body: http.Body,
  ending: http.Later<Ending>,
) -> Response {
  wanted = if body.bytes.is_empty() { none } else { ending.read().to }
  database.write(request, office.caller, (state, tx) => {
    key: (Text, Text) = (garage, id)
    posted = state.end_outage(key, wanted else tx.now, tx.now)
    http.json_of(200, view(state, state.layout(garage), key, posted))
  })
}

// A mistaken outage stops affecting the history, but stays on the list.
fn withdraw(office: Office, request: Request, garage: Id, id: Str) -> Response {
  database.write(request, office.caller, (state, tx) => {
    key: (Text, Text) = (garage, id)
    _ = error.found(state.outages.get(key))
    state.withdraw_outage(key, Withdrawal { at: tx.now, by: tx.user_id })
    http.empty(204)
  })
}

data Outages { outages: List<OutageView>, next: Text? }
Outages is Json { writes_null = true }

fn list(_: Office, request: Request, garage: Id, wanted: Paging) -> Outages {
  database.read(request, state => {
    rows = state.outages.all_by(it => it.time).under(garage)
    page = wanted.page_of(state, garage, rows, at => (garage, at), view)
    Outages { outages: page.items, next: page.next }
  })
}
