// What the parking office learns from the corrected history.
import json { Json }
import server/http { Request }
import server/verbs { Verbs }
import ./access { Office }
import ./drift { Drift }
import ./history { Made, Replay }
import ./lanes { Verdict }
import ./layout { Id, Layout }
import ./ledger { Correction, Reason }
import ./pages { Point }
import ./records { Records }
import ./report { Peak }
import ./state { database, Cars, State }
import ./window { PageSize, Window }

pub fn add_routes(edit router: http.Router<Text>) {
  // Each of these goes through a garage's whole history.
  router.with(
    http.Options { slow: :finish, time_limit: 2m, memory: history.memory_needed },
    group => {
      group.read("GET /garages/:garage/history", show_history)
      group.read("GET /garages/:garage/corrections", list_corrections)
      group.read("GET /garages/:garage/lanes", list_lanes)
      group.read("GET /garages/:garage/report", show_report)
    },
  )
}

// Without an area, it's the whole garage. A page's `next` is the `from` of the following one.
data Wanted is http.Query { area: Id?, from: Moment?, to: Moment?, limit: PageSize = 1_000 }

data History { area: Text, capacity: Int, points: List<Point>, next: Moment? }
History is Json { writes_null = true }

fn show_history(_: Office, request: Request, garage: Id, wanted: Wanted) -> History {
  now = Clock.now()
  database.read(request, state => history_of(state, garage, wanted, now))
}

// Whether this is the stored garage, the area and the period that were asked for.
spec fn Wanted.is_met(
  self,
  state: State,
  garage: Str,
  records: Records,
  area: Size,
  period: Window,
) -> Bool {
  state.holds(garage, records)
    and records.layout.areas.get(area)?.id == (@area else garage)
    and period == Window { from: @from, to: @to }
}

fn history_of(state: State, garage: Str, wanted: Wanted, now: Moment) -> History {
  claim before history.counts_disagree { not state.counts_agree() }
  claim if succeeds {
    any pages.points(replay, area, period, _) returned _ {
      wanted.is_met(state, garage, replay.records, area, period)
        and pages.is_history(result.points, result.next, replay, area, period)
        and replay.records.layout.has_area(result.area, result.capacity)
        and result.area == (wanted.area else garage)
    }
  }

  layout = state.layout(garage)
  area = layout.find_area(wanted.area)
  period = Window(wanted.from, wanted.to)
  var replay = Replay(state.records_of(garage, now))
  page = pages.points(edit replay, area, period, wanted.limit)
  History {
    area: layout.areas[area].id,
    capacity: layout.capacity(area),
    points: page.items,
    next: page.next,
  }
}

data CorrectionView is Json { at: Moment, area: Text, cars: Int, reason: Reason, lane: Text? }
data Corrections { corrections: List<CorrectionView>, next: Moment? }
Corrections is Json { writes_null = true }

// Lists the corrections to an area, including those to the areas inside it.
fn list_corrections(_: Office, request: Request, garage: Id, wanted: Wanted) -> Corrections {
  now = Clock.now()
  database.read(request, state => corrections_of(state, garage, wanted, now))
}

fn corrections_of(state: State, garage: Str, wanted: Wanted, now: Moment) -> Corrections {
  claim before history.counts_disagree { not state.counts_agree() }
  claim if succeeds {
    any pages.corrections(replay, area, period, _) returned page {
      wanted.is_met(state, garage, replay.records, area, period)
        and pages.lists_all(page.items, result.next, replay, area, period)
        and page.items.all(made => made.correction.only_adds_traffic(replay.records.layout))
        and result.corrections.size == page.items.size
        and every index, made in page.items {
          result.corrections[index].shows(replay.records.layout, made)
        }
    }
  }

  layout = state.layout(garage)
  area = layout.find_area(wanted.area)
  period = Window(wanted.from, wanted.to)
  var replay = Replay(state.records_of(garage, now))
  page = pages.corrections(edit replay, area, period, wanted.limit)
  corrections = page.items.map(made => view(layout, made.at, made.correction))
  Corrections { corrections, next: page.next }
}

spec fn CorrectionView.shows(self, layout: Layout, made: Made) -> Bool {
  @at == made.at
    and @cars == made.correction.cars
    and layout.areas.get(made.correction.zone)?.id == @area
    and @reason == made.correction.reason
    and if made.correction.lane is some(lane) { layout.lanes.get(lane)?.id == @lane }
}

fn view(layout: Layout, at: Moment, correction: Correction) -> CorrectionView {
  CorrectionView {
    at,
    area: layout.areas[correction.zone].id,
    cars: correction.cars,
    reason: correction.reason,
    lane: correction.lane.map(lane => copy layout.lanes[lane].id),
  }
}

// A suspect has a miss rate, which is a share of all the cars in its lane.
data LaneView { lane: Text, verdict: Verdict, miss_rate: F64?, stretches: Int }
LaneView is Json { writes_null = true }
data Lanes is Json { lanes: List<LaneView> }

fn list_lanes(_: Office, request: Request, garage: Id) -> Lanes {
  database.read(request, state => {
    layout = state.layout(garage)
    drift = Drift(
      layout,
      state.readings_of(garage),
      state.sightings_of(garage),
      state.downtime_of(garage),
    )
    var views = List<LaneView>()
    for lane, found in lanes.assess(layout, drift) {
      miss_rate: F64? = match found.verdict {
        :suspect => to_three_places(found.miss_rate)
        :unknown | :fine | :silent | :down => none
      }

      id = layout.lanes[lane].id
      views.push(LaneView {
        lane: id,
        verdict: found.verdict,
        miss_rate,
        stretches: found.stretches,
      })
    }

    Lanes { lanes: views }
  })
}

// An area counts as full while it has no more than `margin` free spaces.
data ReportWanted is http.Query { from: Moment?, to: Moment?, margin: Cars = 0 }

data AreaReport {
  area: Text,
  capacity: Int,
  peak: Peak?,
  raw_peak: Peak?,
  hours_full: F64,
  hours_down: F64,
}

AreaReport is Json { writes_null = true }
data Report is Json { areas: List<AreaReport> }

fn show_report(_: Office, request: Request, garage: Id, wanted: ReportWanted) -> Report {
  period = Window(wanted.from, wanted.to)
  now = Clock.now()
  to = min(period.to else now, now)  // A garage that's full now hasn't been full tomorrow.
  database.read(request, state => {
    claim before history.counts_disagree { not state.counts_agree() }

    layout = state.layout(garage)
    summaries = report.summarize(state.records_of(garage, now), period.from, to, wanted.margin)
    downtime = state.downtime_of(garage)
    areas = List.filled_by(summaries.size, area => AreaReport {
      area: layout.areas[area].id,
      capacity: layout.capacity(area),
      peak: summaries[area].peak,
      raw_peak: summaries[area].raw_peak,
      hours_full: in_hours(summaries[area].time_full),
      hours_down: in_hours(report.time_down(layout, downtime, area, period.from, to)),
    })

    Report { areas }
  })
}

fn in_hours(time: Duration) -> F64 { to_three_places(time.float_seconds() / 3_600.0) }

fn to_three_places(number: F64) -> F64 { (number * 1_000.0).round() / 1_000.0 }
