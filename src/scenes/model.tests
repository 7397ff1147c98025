// Compares the replies for a drawn garage with plain lists of what was sent.
import json { Json }
import random
import server/scenarios { anonymous, move_clock }
import ../downtime { Outage }
import ../drawn
import ../layout { Design }
import ../main { with_server }
import ../records { Reading }
import ../window { earliest }
import ./api {
  Shown, client, corrected, describe, design_of, end_outage, post_count, post_outage, post_readings,
  staff,
}

with scenarios

const drawn_path = "/garages/drawn"

const posted_lists: [Str] = ["readings", "counts", "outages"]

const answers: [Str] = [
  "spaces", "history", "corrections", "lanes", "report?to=2021-01-01T00:00:00Z",
]

data Seen { id: Text, at: Moment, area: Text, cars: Int }

// What the server has accepted for a drawn garage, in plain lists.
data Model {
  plan: Design,
  readings: List<Reading> = [],
  standing: List<Seen> = [],
  outages: Map<Text, Outage> = Map(),
}

// The fewest and the most cars that the area can hold if all of these counts are true.
fn possible_cars(plan: Design, together: [Seen], id: Str) -> (Int, Int)? {
  var fewest = 0, most = drawn.capacity(plan, id)
  for inner in plan.areas.filter(area => (area.inside else drawn.garage) == id) {
    (low, high) = try possible_cars(plan, together, inner.id)
    fewest += low
    most -= inner.capacity - high
  }

  for seen in together.filter(seen => seen.area == id) {
    if not (fewest <= seen.cars <= most) { return none }
    (fewest, most) = (seen.cars, seen.cars)
  }

  (fewest, most)
}

fn Model.post_reading(edit self, reading: Reading) {
  known = copy @readings.first_where(it => it.at == reading.at and it.lane == reading.lane)
  lane = @plan.lanes[reading.lane].id
  reply = post_readings(drawn.garage, [("{reading.at}", lane, reading.cars)])
  expect reply.status() == if known is none or known == reading { 200 } else { 409 }
  if known is none { @readings.push(reading) }
}

fn Model.post_count(edit self, when: Moment, area: Str, cars: Int) {
  reply = post_count(drawn.garage, "{when}", cars, area)
  seen = Seen { id: "", at: when, area, cars }
  others = @standing.filter(other => other.at == when)
  if others.any(other => other.area == area and other.cars == cars) {
    expect reply.status() == 200
  } else if possible_cars(@plan, others + [seen], drawn.garage) is none {
    expect reply.status() == 409
  } else {
    expect reply.status() == 201
    @standing.push(Seen { ..seen, id: reply.text_at("id") })
  }
}

fn Model.post_outage(edit self, outage: Outage) {
  to: Text? = if outage.to is some(end) { "{end}" } else { none }
  reply = post_outage(drawn.garage, @plan.lanes[outage.lane].id, "{outage.from}", to)
  others = @outages.values()
  if others.has(outage) {
    expect reply.status() == 200
  } else if drawn.is_down(others, outage.lane, outage.from)
      or others.any(it => drawn.is_down([outage], it.lane, it.from)) {
    expect reply.status() == 409
  } else {
    @outages[reply.text_at("id")] = outage
  }
}

// The capacities are accepted just if each instant's standing counts could be true with them.
fn Model.put_capacities(edit self, plan: Design) {
  reply = staff().put(drawn_path, json.encode(plan))
  do_counts_fit = @standing.all(seen => {
    possible_cars(plan, @standing.filter(other => other.at == seen.at), drawn.garage) is not none
  })

  expect reply.status() == if do_counts_fit { 200 } else { 409 }
  if do_counts_fit { @plan = plan }
  expect design_of(drawn.garage) == @plan
}

// Posts something for a time in one of two mornings, a week apart.
fn Model.post_any(edit self, edit rng: random.Rng) {
  when = earliest + 168h * rng.below(2) + 30m * rng.below(7)
  areas = drawn.area_ids(@plan)
  (area, lane) = (areas[rng.below(areas.size)], rng.below(@plan.lanes.size))
  cars = rng.below(drawn.capacity(@plan, area) + 1)
  match rng.below(8) {
    0 => @post_count(when, area, cars)
    1 => @post_count(@standing.last()?.at else when, area, cars)
    2 if not @standing.is_empty() => {
      mistaken = @standing.remove(rng.below(@standing.size))
      expect client("ann").delete("{drawn_path}/counts/{mistaken.id}").status() == 204
    }
    3 => @post_outage(Outage { lane, from: when, to: when + 2h })
    else => @post_reading(Reading { at: when, lane, cars })
  }
}

fn Model.stand_in_times(self) -> List<Moment> {
  var times = List<Moment>()
  outages = @outages.values()
  for it in @readings {
    for at in [1, 2, 3, 4].map(weeks => it.at + 168h * weeks) {
      source = [0, 1, 2, 3, 4]
        .map(weeks => at - 168h * weeks)
        .first_where(time => not drawn.is_down(outages, it.lane, time))
      if source == it.at and at <= Clock.now() { times.push(at) }
    }
  }

  times
}

data Listed is Json { at: Moment, area: Text, cars: Int }

// Reads the whole of a list, a few items at a time.
fn all_pages<T: Json + Owned + Copy>(route: Str, list: Str, area: Str) -> List<T> {
  var items = List<T>(), from = ""
  loop {
    page = staff().get("{drawn_path}/{route}?area={area}&limit=4&from={from}")
    items.append(json.decode<List<T>>(page.json_at(list)))
    if page.json_at("next") == "null" { return items }
    from = page.text_at("next")
  }
}

fn Model.check_history(self, area: Str) {
  points = all_pages<Shown>("history", "points", area)
  corrections = all_pages<Listed>("corrections", "corrections", area)
  instants = Set.of(@readings.map(it => it.at) + @standing.map(it => it.at) + @stand_in_times())
  expect points.map(point => point.at) == instants.keys().sorted()
  expect corrections.all(made => drawn.is_within(@plan, made.area, area))
  for point in points {
    expect 0 <= point.corrected <= drawn.capacity(@plan, area)
    expect point.raw == drawn.raw_at(@plan, @readings, area, point.at)
    so_far = corrections.filter(made => made.at <= point.at)
    expect point.corrected == point.raw + so_far.sum(made => made.cars)
    for seen in @standing.filter(seen => seen.at == point.at and seen.area == area) {
      expect point.corrected == seen.cars
    }
  }
}

data Free is Json { area: Text, capacity: Int, likely_free: Int, estimated: Bool }

fn Model.check_spaces(self, area: Str) {
  shown = json.decode<List<Free>>(anonymous().get("{drawn_path}/spaces").json_at("areas"))
  capacity = drawn.capacity(@plan, area)
  parked = corrected(drawn.garage, "area={area}").last() else 0
  is_estimated = @outages.any((_, it) => it.to is none and drawn.effect(@plan, it.lane, area) != 0)
  expect shown.filter(free => free.area == area)
    == [Free { area, capacity, likely_free: capacity - parked, estimated: is_estimated }]
}

fn replies(path: Str, routes: [Str]) -> List<Text> {
  routes.map(route => {
    reply = staff().get("{path}/{route}")
    expect reply.status() == 200
    Text(reply.body)
  })
}

test "for a garage of any shape, the replies agree with plain lists of what was sent" (seed: u64) {
  with_server(() => {
    var rng = random.new(seed)
    var model = Model { plan: drawn.design(edit rng) }
    describe(drawn.garage, model.plan)
    areas = drawn.area_ids(model.plan)
    for _ in 0..20 {
      // These times fall before, on and after the cut of the drivers' cache.
      when = earliest + 100h + 30m * rng.below(7)
      area = areas[rng.below(areas.size)]
      cars = rng.below(drawn.capacity(model.plan, area) + 1)
      match rng.below(8) {
        0 => model.post_count(when, area, cars)
        1 | 2 => model.post_count(model.standing.last()?.at else when, area, cars)
        3 if not model.standing.is_empty() => {
          mistaken = model.standing.remove(rng.below(model.standing.size))
          expect client("ann").delete("{drawn_path}/counts/{mistaken.id}").status() == 204
        }
        else => {
          model.post_reading(Reading { at: when, lane: rng.below(model.plan.lanes.size), cars })
        }
      }

      model.check_spaces(area)
    }

    for area in areas {
      model.check_history(area)
      model.check_spaces(area)
    }
  })
}

test "as outages come and go and time passes, the replies agree with plain lists" (seed: u64) {
  with_server(() => {
    var rng = random.new(seed)
    var model = Model { plan: drawn.design(edit rng) }
    describe(drawn.garage, model.plan)
    areas = drawn.area_ids(model.plan)
    for _ in 0..24 {
      // These times are at or just before this time of day, in this week and the six before it.
      now = Clock.now().round_down(30m)
      when = now - 168h * rng.below(7) - 30m * rng.below(4)
      (area, lane) = (areas[rng.below(areas.size)], rng.below(min(model.plan.lanes.size, 2)))
      cars = rng.below(drawn.capacity(model.plan, area) + 1)
      id = rng.choice(model.outages.keys()) else ""
      match rng.below(12) {
        0 => model.post_count(when, area, cars)
        1 => model.post_outage(Outage { lane, from: when, to: none })
        2 if when < now => model.post_outage(Outage {
          lane,
          from: when,
          to: min(when + 168h * rng.below(3) + 30m, now),
        })
        3 if model.outages.get(id) is some(outage) and outage.to is none and outage.from < when => {
          expect end_outage(drawn.garage, id, "{when}").status() == 200
          model.outages[id].to = when
        }
        4 if model.outages.has(id) => {
          expect staff().delete("{drawn_path}/outages/{id}").status() == 204
          _ = model.outages.swap_remove(id)
        }
        5 | 6 => move_clock(if rng.below(2) == 0 { 30m } else { 168h - 30m })
        else => model.post_reading(Reading { at: when, lane, cars })
      }

      model.check_spaces(area)
    }

    for area in areas { model.check_history(area) }
  })
}

test "as capacities are corrected, the replies agree with plain lists, and can be put back" (
  seed: u64,
) {
  with_server(() => {
    var rng = random.new(seed)
    var model = Model { plan: drawn.design(edit rng) }
    describe(drawn.garage, model.plan)
    for _ in 0..3 {
      for _ in 0..7 { model.post_any(edit rng) }

      old_plan = copy model.plan
      (posted, old_answers) = (replies(drawn_path, posted_lists), replies(drawn_path, answers))
      model.put_capacities(drawn.resized(edit rng, old_plan))
      expect replies(drawn_path, posted_lists) == posted
      for area in drawn.area_ids(model.plan) {
        model.check_history(area)
        model.check_spaces(area)
      }

      if rng.below(2) == 0 {
        model.put_capacities(old_plan)
        expect model.plan == old_plan and replies(drawn_path, answers) == old_answers
      }
    }
  })
}
