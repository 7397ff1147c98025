import random
import ./drawn
import ./samples { deck, layout_of }

test "an area is followed by those inside it, and includes their spaces" {
  layout = deck()
  expect layout.areas.map(area => copy area.id) == ["deck", "lower", "upper", "staff"]
  expect layout.spaces == [0, 60, 30, 10]
  expect List.filled_by(4, area => layout.capacity(area)) == [100, 60, 40, 10]
}

test "a lane only affects the areas whose edge it crosses" {
  layout = deck()
  expect layout.areas.map(area => layout.lanes[0].effect_on(area.zones)) == [1, 1, 0, 0]
  expect layout.areas.map(area => layout.lanes[2].effect_on(area.zones)) == [0, -1, 1, 0]
  expect layout.areas.map(area => layout.lanes[5].effect_on(area.zones)) == [0, 0, 0, -1]
}

test "impossible areas are refused" {
  areas = each(
    `{"id":"a","capacity":6},{"id":"b","capacity":5}`,
    `{"id":"a","capacity":2},{"id":"b","capacity":3,"inside":"a"}`,
    `{"id":"a","capacity":1},{"id":"a","capacity":1}`,
    `{"id":"g","capacity":1}`,
    `{"id":"outside","capacity":1}`,
    `{"id":"a","capacity":1,"inside":"nowhere"}`,
    `{"id":"a","capacity":1,"inside":"b"},{"id":"b","capacity":1,"inside":"a"}`,
  )
  design = "\{\"capacity\":10,\"lanes\":[],\"areas\":[{areas}]}"
  expect layout_of("g", design) fails error.Error { status: 400, .. }
}

test "impossible lanes are refused" {
  lanes = each(
    `{"id":"a","from":"g","to":"g"}`,
    `{"id":"a","from":"outside","to":"outside"}`,
    `{"id":"a","from":"outside","to":"nowhere"}`,
    `{"id":"a","from":"outside","to":"g"},{"id":"a","from":"g","to":"outside"}`,
  )
  design = "\{\"capacity\":10,\"lanes\":[{lanes}]}"
  expect layout_of("g", design) fails error.Error { status: 400, .. }
}

test "a possible garage of any shape is accepted, and laid out as designed" (seed: u64) {
  var rng = random.new(seed)
  plan = drawn.design(edit rng)
  layout = Layout(drawn.garage, plan)
  expect layout.areas.map(area => copy area.id).sorted() == drawn.area_ids(plan).sorted()
  for index, area in layout.areas {
    expect layout.capacity(index) == drawn.capacity(plan, area.id)
    for zone, other in layout.areas {
      expect area.zones.has(zone) == drawn.is_within(plan, other.id, area.id)
    }

    for position, lane in layout.lanes {
      expect lane.effect_on(area.zones) == drawn.effect(plan, position, area.id)
    }
  }
}

// A stored count names its area by position, so another order would change what old counts mean.
test "areas keep their positions: depth first, in the order of the design" (seed: u64) {
  var rng = random.new(seed), expected = List<Text>(), waiting: List<Text> = [drawn.garage]
  plan = drawn.design(edit rng)
  while waiting.pop() is some(id) {
    for _, area in reverse plan.areas {
      if (area.inside else drawn.garage) == id { waiting.push(area.id) }
    }

    expected.push(id)
  }

  expect Layout(drawn.garage, plan).areas.map(area => copy area.id) == expected
}

test "designs have the same shape just if they differ in nothing but capacities" {
  (part, changed, is_same) = each(
    ("100", "110", true),
    ("40", "30", true),
    (`"staff-in"`, `"gate"`, false),
    (`"staff"`, `"visitors"`, false),
    (`"inside": "upper"`, `"inside": "lower"`, false),
    (`"capacity": 60`, `"capacity": 60, "inside": "deck"`, false),
    (`"to": "outside"`, `"to": "upper"`, false),
    (`"from": "outside"`, `"from": "upper"`, false),
  )
  other = json.decode<Design>(samples.deck_design.replace(part, changed))
  expect other.has_shape_of(json.decode<Design>(samples.deck_design)) == is_same
}
