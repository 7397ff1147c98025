import random
import ./drawn
import ./samples { deck, deck_design, new_area, new_lane }

test "an area is followed by those inside it, and includes their spaces" {
  layout = deck()
  expect layout.areas.map(area => copy area.id) == ["deck", "lower", "upper", "staff"]
  expect layout.spaces == [0, 60, 30, 10]
  expect List.filled_by(4, area => layout.capacity(area)) == [100, 60, 40, 10]
}

test "a lane only affects the areas whose edge it crosses" {
  layout = deck()
  expect layout.areas.map(area => layout.lanes[0].effect_on(area.zones)) == [1, 1, 0, 0]
  expect layout.areas.map(area => layout.lanes[2].effect_on(area.zones)) == [0, -1, 1, 0]
  expect layout.areas.map(area => layout.lanes[5].effect_on(area.zones)) == [0, 0, 0, -1]
}

test "impossible areas are refused" {
  areas = each<List<AreaDesign>>(
    [new_area("a", 6), new_area("b", 5)],
    [new_area("a", 2), new_area("b", 3, inside: "a")],
    [new_area("a", 1), new_area("a", 1)],
    [new_area("g", 1)],
    [new_area("outside", 1)],
    [new_area("a", 1, inside: "nowhere")],
    [new_area("a", 1, inside: "b"), new_area("b", 1, inside: "a")],
  )
  design = Design { capacity: 10, areas, lanes: [] }
  expect Layout("g", design) fails error.Error { status: 400, .. }
}

test "impossible lanes are refused" {
  lanes = each<List<LaneDesign>>(
    [new_lane("a", "g", "g")],
    [new_lane("a", "outside", "outside")],
    [new_lane("a", "outside", "nowhere")],
    [new_lane("a", "outside", "g"), new_lane("a", "g", "outside")],
  )
  design = Design { capacity: 10, lanes }
  expect Layout("g", design) fails error.Error { status: 400, .. }
}

test "a possible garage of any shape is accepted, and laid out as designed" (seed: u64) {
  var rng = random.new(seed)
  plan = drawn.design(edit rng)
  layout = Layout(drawn.garage, plan)
  expect layout.areas.map(area => copy area.id).sorted() == drawn.area_ids(plan).sorted()
  for index, area in layout.areas {
    expect layout.capacity(index) == drawn.capacity(plan, area.id)
    for zone, other in layout.areas {
      expect area.zones.has(zone) == drawn.is_within(plan, other.id, area.id)
    }

    for position, lane in layout.lanes {
      expect lane.effect_on(area.zones) == drawn.effect(plan, position, area.id)
    }
  }
}

// A stored count names its area by position, so another order would change what old counts mean.
test "areas keep their positions: depth first, in the order of the design" (seed: u64) {
  var rng = random.new(seed), expected = List<Text>(), waiting: List<Text> = [drawn.garage]
  plan = drawn.design(edit rng)
  while waiting.pop() is some(id) {
    for _, area in reverse plan.areas {
      if (area.inside else drawn.garage) == id { waiting.push(area.id) }
    }

    expected.push(id)
  }

  expect Layout(drawn.garage, plan).areas.map(area => copy area.id) == expected
}

fn keeps_shape(change: fn(edit Design)) -> Bool {
  var changed = deck_design()
  change(edit changed)
  changed.has_shape_of(deck_design())
}

test "designs have the same shape just if they differ in nothing but capacities" {
  expect keeps_shape(design => design.capacity = 110)
  expect keeps_shape(design => design.areas[2].capacity = 30)
  expect not keeps_shape(design => design.lanes[4].id = "gate")
  expect not keeps_shape(design => design.areas[0].id = "visitors")
  expect not keeps_shape(design => design.areas[0].inside = "lower")
  expect not keeps_shape(design => design.areas[1].inside = "deck")
  expect not keeps_shape(design => design.lanes[1].to = "upper")
  expect not keeps_shape(design => design.lanes[0].from = "upper")
}

test "a design's JSON may leave out its areas, or put one inside another" {
  expect json.decode<Design>(`{"capacity":9,"lanes":[]}`) == Design { capacity: 9, lanes: [] }
  expect json.decode<AreaDesign>(`{"id":"a","capacity":1,"inside":"b"}`)
    == new_area("a", 1, inside: "b")
}
