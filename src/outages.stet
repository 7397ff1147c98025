// The routes for the office's record of counters' outages.
import error
import json { Json }
import server/http { Created, Reply, Request, Response }
import server/verbs { Verbs }
import ./access { Office }
import ./downtime { Outage }
import ./layout { Id, Layout }
import ./state { database, State, Withdrawal }
import ./window { Paging, Window }

pub fn add_routes(edit router: http.Router<Text>) {
  router.write("POST /garages/:garage/outages", post)
  router.write("POST /garages/:garage/outages/:id/end", end)
  router.write("DELETE /garages/:garage/outages/:id", withdraw)
  router.read("GET /garages/:garage/outages", list)
}

data NewOutage is Json { lane: Id, from: Moment, to: Moment? }

data OutageView is Json {
  id: Text,
  lane: Text,
  from: Moment,
  to: Moment?,
  withdrawn_at: Moment?,
  withdrawn_by: Text?,
}

fn view(state: State, layout: Layout, key: (Text, Text), posted: Outage) -> OutageView {
  Outage { lane, from, to } = state.with_end(key, posted)
  withdrawal = state.outage_withdrawals.get(key)
  OutageView {
    id: key.1,
    lane: layout.lanes[lane].id,
    from,
    to,
    withdrawn_at: withdrawal?.at,
    withdrawn_by: withdrawal?.by,
  }
}

fn check_end(from: Moment, to: Moment, now: Moment) {
  window.check_time(to, now)
  error.check(from < to, "an outage has to end later than it starts")
}

fn post(office: Office, request: Request, garage: Id, new: NewOutage) -> Response {
  database.write(request, office.caller, (state, tx) => {
    layout = state.layout(garage)
    outage = Outage { lane: layout.find_lane(new.lane), from: new.from, to: new.to }
    window.check_time(outage.from, tx.now)
    if outage.to is some(to) { check_end(outage.from, to, tx.now) }

    for (key, other) in state.standing_outages(garage) {
      if other == outage { return http.json_of(200, view(state, layout, key, other)) }
      if other.overlaps(outage) {
        fail error.conflict("the lane has another outage in that time", code: "overlap")
      }
    }

    key: (Text, Text) = (garage, tx.new_id())
    state.outages.insert(key, outage)
    state.check_quotas(garage)
    Created(view(state, layout, key, outage)).respond()
  })
}

// Without a time, or without any body, the outage ends now.
data Ending is Json { to: Moment? }

fn end(
  office: Office,
  request: Request,
  garage: Id,
  id: Str,
  body: http.Body,
  ending: http.Later<Ending>,
) -> Response {
  wanted = if body.bytes.is_empty() { none } else { ending.read().to }
  database.write(request, office.caller, (state, tx) => {
    key: (Text, Text) = (garage, id)
    posted = error.found(state.outages.get(key))
    to = wanted else tx.now
    check_end(posted.from, to, tx.now)
    if state.outage_withdrawals.has(key) { fail error.conflict("This outage was withdrawn.") }

    match state.with_end(key, posted).to {
      none => state.outage_ends.insert(key, to)
      some(ended) => if ended != to { fail error.conflict("This outage ended at another time.") }
    }

    http.json_of(200, view(state, state.layout(garage), key, posted))
  })
}

// A mistaken outage stops affecting the history, but stays on the list. If it's withdrawn again, it
// keeps its first withdrawal.
fn withdraw(office: Office, request: Request, garage: Id, id: Str) -> Response {
  database.write(request, office.caller, (state, tx) => {
    key: (Text, Text) = (garage, id)
    _ = error.found(state.outages.get(key))
    if not state.outage_withdrawals.has(key) {
      state.outage_withdrawals.insert(key, Withdrawal { at: tx.now, by: tx.user_id })
    }

    http.empty(204)
  })
}

data Outages { outages: List<OutageView>, next: Text? }
Outages is Json { writes_null = true }

fn list(_: Office, request: Request, garage: Id, wanted: Paging) -> Outages {
  period = Window(wanted.from, wanted.to)
  database.read(request, state => {
    layout = state.layout(garage)
    var rows = state.outages.all_by(it => it.time).under(garage)
    if period.from is some(from) { rows = rows.from((garage, from)) }
    if period.to is some(to) { rows = rows.before((garage, to)) }
    page = rows.page(wanted.cursor, wanted.limit, (key, posted) => view(state, layout, key, posted))
    Outages { outages: page.items, next: page.next }
  })
}
