// The routes that describe garages.
import server/http { Request, Response }
import server/verbs { Verbs }
import ./access { Office }
import ./layout { Design, Id, Layout }
import ./state { database }

pub fn add_routes(edit router: http.Router<Text>) {
  // allow(mass-assignment): the office sets every field of a design
  router.write("PUT /garages/:garage", describe)
}

fn describe(office: Office, request: Request, garage: Id, design: Design) -> Response {
  _ = Layout(garage, design)
  database.write(request, office.caller, (state, _) => {
    status: u16 = if state.garages.has(garage) { 200 } else { 201 }
    state.set_design(garage, design)
    http.json_of(status, design)
  })
}
