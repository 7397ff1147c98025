import random
import ./drawn

test "passing cars are shown where there's room, and are all taken back" (seed: u64) {
  var rng = random.new(seed)
  layout = Layout(drawn.garage, drawn.design(edit rng))
  passing = Passing(layout)
  var cars = layout.spaces.map(_ => 0), shown = layout.spaces.map(_ => 0)
  for _ in 0..40 {
    // One more car comes, if there's room for it in each area that it's in.
    zone = rng.below(cars.size)
    is_full = layout.areas.any(area => {
      area.zones.has(zone) and area.zones.total(cars) == area.zones.total(layout.spaces)
    })

    if is_full or 0 < layout.spaces[zone] <= cars[zone] { continue }

    cars[zone] += 1
    shown = passing.shown_in_hosts(layout, cars, shown)
    for host, spaces in layout.spaces { expect 0 <= shown[host] <= spaces }
    expect passing.taken_back(layout, cars, shown) == cars
  }
}
