// Why walking down from the garage reaches each area of a design exactly once.
part of layout

// Whether the design gives the garage or one of its areas this id and capacity.
spec fn Design.gives(self, garage: Str, id: Str, capacity: Int) -> Bool {
  (id == garage and capacity == @capacity)
    or any area in @areas { area.id == id and area.capacity == capacity }
}

// Each area from `root` on has as many spaces as the design says.
spec fn are_sized(areas: [Area], spaces: [Int], root: Size, garage: Str, design: Design) -> Bool {
  every area in root..areas.size {
    design.gives(garage, areas[area].id, areas[area].zones.sum(spaces))
  }
}

spec fn has_distinct_ids(garage: Str, design: Design) -> Bool {
  design.areas.all_distinct(area => area.id) and design.areas.all(area => area.id != garage)
}

spec fn has_id(areas: [Area], id: Str) -> Bool {
  any area in areas { area.id == id }
}

// No area was added twice, or without the one that it's inside.
spec fn is_top_down(areas: [Area], garage: Str, design: Design) -> Bool {
  areas.all_distinct(area => area.id) and every area in design.areas {
    if has_id(areas, area.id) { has_id(areas, area.inside else garage) }
  }
}

// This area hasn't been added yet, but the one that it's inside has.
spec fn is_due(areas: [Area], id: Str, garage: Str, design: Design) -> Bool {
  not has_id(areas, id) and every area in design.areas {
    if area.id == id { has_id(areas, area.inside else garage) }
  }
}

// As many different areas were added as the design has, so those are all of them.
proof fn none_is_left_out(areas: [Area], spaces: [Int], garage: Str, design: Design) {
  require areas.size == design.areas.size + 1, areas[0].id == garage
  require areas.all_distinct(area => area.id), has_distinct_ids(garage, design)
  require are_sized(areas, spaces, 0, garage, design)
  claim every wanted in design.areas {
    any area in areas {
      area.id == wanted.id and area.zones.sum(spaces) == wanted.capacity
    }
  }

  ids = design.areas.map(area => area.id)
  pigeonhole(areas[1..], area => area.id, ids)
}
