// Who may do what. One server is one county, and everyone who is signed in may read its map and its
// seasons. Only a supervisor lists the accounts, or every crew's claims.
import error
import server/http
import ./crew { Crew, Trade }
import ./state { State }
import ./target { Hold, Target }

pub const supervisor_role = 1

pub type Supervisor = http.Staff<Text>

pub fn is_supervisor(role: Int) -> Bool { role >= supervisor_role }

pub fn crew(state: State, user_id: Str) -> Crew {
  state.crews.get(user_id) else fail error.forbidden("only a crew can do this", code: "not_a_crew")
}

pub fn check_may_release(hold: Hold, user_id: Str, role: Int) {
  if hold.crew != user_id and not is_supervisor(role) {
    fail error.forbidden("this claim is another crew's", code: "not_yours")
  }
}

// Returns the hold that lets this crew report work on the target.
pub fn hold_to_report(target: Target, user_id: Str, trade: Trade) -> Hold {
  if target.hold is some(hold) and hold.crew == user_id and hold.trade == trade { return hold }
  fail error.conflict("your crew doesn't hold this job", code: "not_held")
}

pub fn check_may_wash(state: State, user_id: Str, role: Int) {
  if not is_supervisor(role) and crew(state, user_id).trade is not :cleaning {
    fail error.forbidden("a camera crew can't report a wash", code: "wrong_trade")
  }
}
