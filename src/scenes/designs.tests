// Describing a garage.
import server/scenarios { anonymous, kill, start }
import ../main { with_server }
import ../samples { lot_design }
import ./api { at, client, drive, put_design }

with scenarios

test "only the office describes a garage, which survives a crash" {
  with_server(() => {
    expect put_design("lot", lot_design(), by: anonymous()).status() == 401
    expect put_design("lot", lot_design(), by: client("ann")).status() == 403
    expect put_design("other", lot_design()).status() == 400
    kill()
    start([])
    expect put_design("lot", lot_design()).status() == 200
  })
}

test "a garage with readings can be sent again, but not rebuilt" {
  with_server(() => {
    drive("lot", [(at("08:00"), "in", 1)])
    expect put_design("lot", lot_design()).status() == 200
    var rebuilt = lot_design()
    rebuilt.lanes[1].id = "exit"
    refused = put_design("lot", rebuilt)
    expect refused.status() == 409 and refused.text_at("error") == "conflict"
    expect refused.text_at("message")
      == "Once a garage has readings, hand counts or outages, only its capacities can be changed."
  })
}
