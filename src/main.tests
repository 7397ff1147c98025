// These tests run the real server on a simulated network, disk and clock.
import server/scenarios { TestClient, anonymous, as_user, kill, start }
import ./samples { deck_design, lot_design }

with scenarios

const tokens = """
  gate 1 gate-token-for-tests
  ann 2 ann-token-for-tests
  bo 2 bo-token-for-tests
  office 3 office-token-for-tests

  """

fn client(name: Str) -> TestClient {
  as_user(name).with_header("authorization", "Bearer {name}-token-for-tests")
}

fn office() -> TestClient { client("office") }

// Starts a server that has the two sample garages.
fn with_server(scene: fn()) {
  scenarios.run(main, files: [("tokens.txt", tokens)], () => {
    expect office().put("/garages/lot", lot_design).status() == 201
    expect office().put("/garages/deck", deck_design).status() == 201
    scene()
  })
}

test "only the office describes a garage, which survives a crash" {
  with_server(() => {
    expect anonymous().put("/garages/lot", lot_design).status() == 401
    expect client("ann").put("/garages/lot", lot_design).status() == 403
    expect office().put("/garages/other", lot_design).status() == 400
    kill()
    start([])
    expect office().put("/garages/lot", lot_design).status() == 200
  })
}
