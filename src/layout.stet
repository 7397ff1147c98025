// The shape of a garage: its nested areas, and the lanes between them.
//
// An area's capacity and occupancy include the areas inside it. Its *zone* is the rest of it: the
// spaces that are in none of those. Every car is in exactly one zone, so occupancy is kept as a
// list with a number for each zone, and an area's is a sum over that list.
part proofs/layout

import error
import json { Json }

pub const max_capacity = 100_000
pub const max_areas = 32
pub const max_lanes = 64

// What a lane calls the street.
const outside = "outside"

pub type Id = Text where is_id(it), "must be 1 to 40 lower-case letters, digits or hyphens"
pub type Capacity = Int where 1 <= it <= max_capacity

fn is_id(text: Str) -> Bool {
  1 <= text.size <= 40 and text.bytes.all(byte => byte is 'a'..='z' | '0'..='9' | '-')
}

// A garage as the office describes it. An area that's `inside` no other is directly in the garage.
pub data Design is Json {
  capacity: Capacity,
  areas: List<AreaDesign> = [],
  lanes: List<LaneDesign>,
}

pub data AreaDesign is Json { id: Id, capacity: Capacity, inside: Id? }
pub data LaneDesign is Json { id: Id, from: Id, to: Id }

// Whether the two differ in nothing but their capacities. Order matters, since stored rows name
// areas and lanes by position.
pub fn Design.has_shape_of(self, other: Design) -> Bool {
  claim result
    == (@lanes == other.lanes and @areas.size == other.areas.size and every index, area in @areas {
      area.id == other.areas[index].id and area.inside == other.areas[index].inside
    })

  @without_capacities() == other.without_capacities()
}

fn Design.without_capacities(self) -> Design {
  Design { ..self, capacity: 1, areas: @areas.map(area => AreaDesign { ..area, capacity: 1 }) }
}

// The zones from `first` up to, but not including, `end`.
pub data Span { first: Size, end: Size } where first <= end

pub fn Span.has(self, zone: Int) -> Bool { @first <= zone < @end }

pub fn Span.overlaps(self, other: Span) -> Bool { @first < other.end and other.first < @end }

pub fn Span.total(self, by_zone: [Int]) -> Int {
  require @end <= by_zone.size

  by_zone[@first..@end].sum()
}

// What claims say in place of `total`.
pub spec fn Span.sum(self, by_zone: [Int]) -> Int {
  if @end <= by_zone.size { by_zone[@first..@end].sum() } else { 0 }
}

pub data Area { id: Text, zones: Span }

// A lane counts cars that go one way, from one zone to another. None is the street.
pub data Lane { id: Text, from: Size?, to: Size? }

// What a car in this lane adds to the occupancy of these zones: 1, -1 or 0.
pub fn Lane.effect_on(self, zones: Span) -> Int {
  arrives = if @to is some(zone) and zones.has(zone) { 1 } else { 0 }
  leaves = if @from is some(zone) and zones.has(zone) { 1 } else { 0 }
  arrives - leaves
}

// The garage itself is area 0, and each area is followed by those inside it. An area and its own
// zone have the same index. Lanes are in the order of the Design.
pub type Layout {
  pub readonly areas: List<Area>,
  pub readonly spaces: List<Int>,  // by zone
  pub readonly lanes: List<Lane>,
}
  claim is_tree(@areas, @spaces, 0)
  claim every lane in @lanes {
    (lane.from else 0) < @areas.size and (lane.to else 0) < @areas.size
  }

// The area `root` holds all that come after it, and no two of those partly overlap.
spec fn is_tree(areas: [Area], spaces: [Int], root: Size) -> Bool {
  root < areas.size
    and areas.size == spaces.size
    and areas[root].zones.end == areas.size
    and every area in root..areas.size {
      zones = areas[area].zones
      spaces[area] >= 0
        and zones.first == area
        and area < zones.end <= areas.size
        and every inner in area..zones.end { areas[inner].zones.end <= zones.end }
    }
}

// Whether this is the garage that the office described.
pub spec fn Layout.follows(self, garage: Str, design: Design) -> Bool {
  @areas[0].id == garage
    and @areas[0].zones.sum(@spaces) == design.capacity
    and @areas.size == design.areas.size + 1
    and @areas.all_distinct(area => area.id)
    and design.areas.all(wanted => @has_area(wanted.id, wanted.capacity))
    and are_nested(@areas, 0, garage, design)
    and are_joined(@lanes, @areas, design.lanes)
}

pub spec fn Layout.has_area(self, id: Str, capacity: Int) -> Bool {
  any area in @areas { area.id == id and area.zones.sum(@spaces) == capacity }
}

// For each area after `root`, the smallest one that holds it is the one that the design says.
spec fn are_nested(areas: [Area], root: Size, garage: Str, design: Design) -> Bool {
  every inner in root + 1..areas.size {
    any outer in root..inner {
      design.puts_inside(garage, areas[inner].id, areas[outer].id)
        and inner < areas[outer].zones.end
        and every other in outer + 1..inner { areas[other].zones.end <= inner }
    }
  }
}

spec fn Design.puts_inside(self, garage: Str, inner: Str, outer: Str) -> Bool {
  any area in @areas { area.id == inner and (area.inside else garage) == outer }
}

// Each lane joins the two places that the design says, in that direction.
spec fn are_joined(lanes: [Lane], areas: [Area], wanted: [LaneDesign]) -> Bool {
  lanes.size == wanted.size and every index, lane in lanes {
    lane.id == wanted[index].id
      and is_at(areas, lane.from, wanted[index].from)
      and is_at(areas, lane.to, wanted[index].to)
  }
}

spec fn is_at(areas: [Area], end: Size?, place: Str) -> Bool {
  match end {
    some(zone) => place != outside and zone < areas.size and areas[zone].id == place
    none => place == outside
  }
}

// Fails with 400 if the design doesn't describe a possible garage.
pub fn Layout.new(garage: Str, design: Design) -> Layout {
  claim if succeeds { result.follows(garage, design) }

  error.check(design.areas.size < max_areas, "a garage has under {max_areas} areas inside it")
  error.check(design.lanes.size <= max_lanes, "a garage has at most {max_lanes} lanes")
  var place_ids: List<Text> = [outside, garage]
  place_ids += design.areas.map(area => Text(area.id))
  error.check(
    are_distinct(place_ids),
    "the garage and each area need different ids, and none can be called outside",
  )
  error.check(are_distinct(design.lanes.map(lane => Text(lane.id))), "two lanes have the same id")

  var areas = List<Area>(), spaces = List<Int>()
  add_area(edit areas, edit spaces, garage, design, garage, design.capacity)
  error.check(areas.size == design.areas.size + 1, "an area isn't inside the garage")
  proof none_is_left_out(areas, spaces, garage, design)

  var lanes = List<Lane>()
  for lane in design.lanes {
    error.check(lane.from != lane.to, "a lane has to join two different places")
    lanes.push(Lane { id: lane.id, from: zone_of(areas, lane.from), to: zone_of(areas, lane.to) })
  }

  Layout { areas, spaces, lanes }
}

fn are_distinct(ids: [Text]) -> Bool { Set.of(ids).size == ids.size }

// Adds the area `id`, and then those inside it.
fn add_area(
  edit areas: List<Area>,
  edit spaces: List<Int>,
  garage: Str,
  design: Design,
  id: Str,
  capacity: Int,
) {
  spec root = old areas.size
  proved require areas.size == spaces.size and design.gives(garage, id, capacity)
  proved require has_distinct_ids(garage, design) and is_top_down(areas, garage, design)
  proved require is_due(areas, id, garage, design)
  claim if succeeds {
    (old areas).is_prefix_of(areas) and (old spaces).is_prefix_of(spaces)
  }

  claim if succeeds {
    is_tree(areas, spaces, root) and is_top_down(areas, garage, design)
  }

  claim if succeeds { areas[root].id == id and spaces[root..].sum() == capacity }
  claim if succeeds { are_sized(areas, spaces, root, garage, design) }
  claim if succeeds { are_nested(areas, root, garage, design) }

  inner = design.areas.filter(area => (area.inside else garage) == id)
  own_spaces = capacity - inner.sum(area => area.capacity)
  error.check(own_spaces >= 0, "the areas inside another have more spaces than it does")

  first = areas.size
  areas.push(Area { id, zones: Span { first, end: first + 1 } })
  spaces.push(own_spaces)
  for done, area in inner {
    invariant (old areas).is_prefix_of(areas) and (old spaces).is_prefix_of(spaces)
    invariant is_tree(areas, spaces, first) and is_top_down(areas, garage, design)
    invariant areas[first].id == id
    invariant spaces[first..].sum() == own_spaces + inner[..done].sum(it => it.capacity)
    invariant are_sized(areas, spaces, first + 1, garage, design)
    invariant are_nested(areas, first, garage, design)
    invariant every later in done..inner.size { not has_id(areas, inner[later].id) }

    // allow(may-not-terminate): ids are distinct, so each area is reached at most once
    add_area(edit areas, edit spaces, garage, design, area.id, area.capacity)
    areas[first].zones = Span { first, end: areas.size }
  }
}

fn zone_of(areas: [Area], place: Str) -> Size? {
  if place == outside { return none }
  areas.find_where(area => area.id == place)
    else fail error.bad_request("a lane leads to or from an area that the garage doesn't have")
}

pub fn Layout.capacity(self, area: Size) -> Int { @areas[area].zones.total(@spaces) }

// A zone with no spaces of its own only has cars passing through it (see passing.stet).
pub fn Layout.is_pass_through(self, zone: Size) -> Bool { @spaces[zone] == 0 }

// Whether the lane leads into the area or out of it.
pub fn Layout.crosses(self, lane: Size, area: Size) -> Bool {
  @lanes[lane].effect_on(@areas[area].zones) != 0
}

// The one that it's directly inside, which is none for the garage.
pub fn Layout.area_around(self, area: Size) -> Size? {
  @areas[..area].find_last_where(outer => outer.zones.has(area))
}

// Whether any lane leads into the area or out of it.
pub fn Layout.has_lanes(self, area: Size) -> Bool {
  @lanes.any(lane => lane.effect_on(@areas[area].zones) != 0)
}

// What these cars add to the zones by going through the lane, which is negative if they leave.
pub spec fn Layout.inflow(self, zones: Span, lane: Size, cars: Int) -> Int {
  Lane { from, to, .. } = @lanes.get(lane) else return 0
  was_in = from is some(zone) and zones.first <= zone < zones.end
  is_in = to is some(zone) and zones.first <= zone < zones.end
  if was_in == is_in { 0 } else if is_in { cars } else { -cars }
}

pub spec fn Layout.is_between_areas(self, lane: Size) -> Bool {
  @lanes.get(lane) is some(found) and found.from is not none and found.to is not none
}

// With no id, it's the garage itself. Fails with 400 if the garage has no such area.
pub fn Layout.find_area(self, id: Id?) -> Size {
  wanted = id else return 0
  @areas.find_where(area => area.id == wanted)
    else fail error.bad_request("the garage has no such area", code: "unknown_area")
}

// Fails with 400 if the garage has no such lane.
pub fn Layout.find_lane(self, id: Id) -> Size {
  @lanes.find_where(lane => lane.id == id)
    else fail error.bad_request("the garage has no such lane", code: "unknown_lane")
}
