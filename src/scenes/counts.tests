// Posting, listing and withdrawing hand counts.
import tasks
import server/scenarios
import ../main { with_server }
import ./api { at, client, column, corrected, likely_free, post_count, staff }

with scenarios

test "hand counts are listed in time order, and a repeat is kept once" {
  with_server(() => {
    just_now = client("bo").post("/garages/deck/counts", `{"cars":7}`)
    expect just_now.status() == 201 and just_now.text_at("area") == "deck"
    expect just_now.text_at("by") == "bo" and just_now.text_at("at").starts_with("2027-03-01T09")

    id = post_count("deck", at("08:00"), 5, area: "upper").text_at("id")
    again = post_count("deck", at("08:00"), 5, area: "upper")
    expect again.status() == 200 and again.text_at("id") == id
    expect column(staff().get("/garages/deck/counts"), "counts", "cars") == [5, 7]
    expect column(staff().get("/garages/deck/counts?to={at("09:00")}"), "counts", "cars") == [5]
    expect column(staff().get("/garages/deck/counts?from={at("09:00")}"), "counts", "cars") == [7]
  })
}

test "a hand count that can't be true is refused" {
  with_server(() => {
    expect post_count("deck", at("08:00"), 41, area: "upper").text_at("error") == "over_capacity"
    expect post_count("deck", at("08:00"), 1, area: "roof").text_at("error") == "unknown_area"
    expect post_count("deck", at("08:00"), 40, area: "upper").status() == 201
    expect post_count("deck", at("08:00"), 39).text_at("error") == "counts_disagree"
    expect post_count("deck", at("08:00"), 9, area: "staff").text_at("error") == "counts_disagree"
    future = `{"cars":1,"at":"2999-01-01T00:00:00Z"}`
    expect client("ann").post("/garages/deck/counts", future).text_at("error") == "in_future"
  })
}

test "nested counts are accepted in any order, and the rest still hold when one is withdrawn" {
  with_server(() => {
    var counts: List<(Str, Int)> = [("deck", 95), ("upper", 38), ("staff", 9)]
    counts.swap(0, each(0..3))
    counts.swap(1, each(1..3))
    ids = counts.map(((area, cars)) => post_count("deck", at("08:00"), cars, area).text_at("id"))
    expect staff().delete("/garages/deck/counts/{ids[0]}").status() == 204
    for (area, cars) in counts[1..] { expect corrected("deck", "area={area}") == [cars] }
  })
}

test "a count is withdrawn by its author or the office, and stays on the list" {
  with_server(() => {
    path = "/garages/lot/counts/{post_count("lot", at("08:00"), 91).text_at("id")}"
    expect client("bo").delete(path).status() == 403
    expect client("ann").delete(path).status() == 204
    expect staff().delete(path).status() == 204
    expect staff().delete("/garages/lot/counts/nothing").status() == 404
    expect staff().get("/garages/lot/counts").text_at("counts.0.withdrawn_by") == "ann"
    expect post_count("lot", at("08:00"), 19).status() == 201
  })
}

test "a count that two attendants send is the first one's, and stands again if it's sent again" {
  with_server(() => {
    first = post_count("lot", at("06:00", day: 2), 40)
    second = post_count("lot", at("06:00", day: 2), 40, by: client("bo"))
    id = first.text_at("id")
    expect first.status() == 201 and second.status() == 200 and second.text_at("id") == id
    expect client("bo").delete("/garages/lot/counts/{id}").status() == 403
    expect client("ann").delete("/garages/lot/counts/{id}").status() == 204
    expect likely_free("lot") == [100]

    again = post_count("lot", at("06:00", day: 2), 40)
    expect again.status() == 201 and again.text_at("id") != id
    expect likely_free("lot") == [60]
    expect column(staff().get("/garages/lot/counts"), "counts", "cars") == [40, 40]
  })
}

test "when two counts that contradict each other arrive together, only one is kept" {
  with_server(() => {
    statuses = simulate(only: [], () => {
      tasks.map_index(
        2,
        i => post_count("deck", at("08:00"), [5, 6][i], area: ["deck", "upper"][i]).status(),
      )
    })

    expect statuses.sorted() == [201, 409]
  })
}
