// Going on from where a replay ended, as drivers' requests do.
import json
import ../campus { drifting_campus, tower }
import ../drawn { Day, drive_truly, minute }
import ../bookmark { Bookmark, bookmark_after, resume }
import ../records { Records }
import ./steps { steps_of }

test "going on from a saved bookmark ends where a whole replay does" {
  days = drifting_campus(1, [1, 2, 3])
  sightings = days.sightings[..45]
  cut = sightings[44].at + each(0h, 13h, 40h)
  readings = days.readings.filter(it => it.at <= cut)
  bookmark = bookmark_after(Records(tower(), readings, sightings))
  saved = json.decode<Bookmark>(json.encode(bookmark))
  expect saved == bookmark

  for step in steps_of(tower(), days.readings, sightings).filter(step => step.at >= cut)[..100] {
    ledger = resume(tower(), saved, days.readings.filter(it => cut < it.at <= step.at))
    expect List.filled_by(4, area => ledger.corrected_in(area)) == step.corrected
  }
}

test "going on from a saved bookmark keeps the cars that were passing through" (seed: u64) {
  Day { layout, readings, sightings, .. } = drive_truly(seed)
  cut = max(minute(40), sightings.last()?.at else minute(0))
  bookmark = bookmark_after(Records(layout, readings.filter(it => it.at <= cut), sightings))
  saved = json.decode<Bookmark>(json.encode(bookmark))
  for step in steps_of(layout, readings, sightings).filter(step => step.at >= cut) {
    ledger = resume(layout, saved, readings.filter(it => cut < it.at <= step.at))
    expect List.filled_by(layout.areas.size, area => ledger.corrected_in(area)) == step.corrected
  }
}
