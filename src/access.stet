// Who may do what. A caller's role is the number beside their token in TOKENS_FILE.
import error
import server/http { SignedIn }
import server/verbs
import ./state { HandCount }

const counter_role = 1
const attendant_role = 2
const office_role = 3

// The parking office, which may do everything.
pub check Office { pub caller: SignedIn<Text> }

pub Office is verbs.Caller<Text> {
  checks = ["office"]
  fn admit(take by: SignedIn<Text>, _given: (), edit _tx: verbs.NoDatabase) -> Office {
    permit(by, office_role)
    Office { caller: by }
  }
}

// A lane counter, or the office.
pub check Counter { pub caller: SignedIn<Text> }

pub Counter is verbs.Caller<Text> {
  checks = ["counter"]
  fn admit(take by: SignedIn<Text>, _given: (), edit _tx: verbs.NoDatabase) -> Counter {
    permit(by, counter_role)
    Counter { caller: by }
  }
}

// An attendant, or the office.
pub check Attendant { pub caller: SignedIn<Text> }

pub Attendant is verbs.Caller<Text> {
  checks = ["attendant"]
  fn admit(take by: SignedIn<Text>, _given: (), edit _tx: verbs.NoDatabase) -> Attendant {
    permit(by, attendant_role)
    Attendant { caller: by }
  }
}

pub fn Attendant.permit_withdrawal(self, count: HandCount) {
  if count.by != @caller.id { permit(@caller, office_role) }
}

// Roles aren't ranks. A counter can't do an attendant's job, nor an attendant a counter's.
fn permit(caller: SignedIn<Text>, role: Int) {
  claim succeeds == (caller.role == role or caller.role == office_role)

  if caller.role != role and caller.role != office_role { fail error.forbidden(code: "wrong_role") }
}
