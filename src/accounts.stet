// Accounts. Nobody signs up: a supervisor's account comes from the server's settings, and a
// supervisor makes one for each crew.
import error
import json { Json }
import server/account
import server/http { Anyone, Created, NoLimit, Reply, Request, Response, SignedIn }
import server/members
import server/verbs { Verbs }
import ./access { Supervisor }
import ./api { Listing, Paging }
import ./crew { Crew, Trade }
import ./dispatch
import ./state { database }

pub fn add_routes(edit router: http.Router<Text>) {
  router.write("POST /logout", log_out)
  router.read("GET /supervisors", list_supervisors)
  router.write("DELETE /supervisors/:id", remove_supervisor)
  router.read("GET /crews", list_crews)
  router.with(api.saves_every_target, group => group.write("DELETE /crews/:id", remove_crew))

  // These hash a password, so they get a longer time limit.
  router.with(members.slow, group => {
    group.write("POST /login", log_in)
    group.write("POST /password", change_password)
    group.write("POST /crews", add_crew)
  })
}

// server/members limits the rate of this itself.
fn log_in(_: Anyone<NoLimit>, request: Request) -> Response {
  members.log_in_by_name(request, database)
}

fn log_out(caller: SignedIn<Text>, request: Request) -> Response {
  members.log_out(request, caller, database)
}

data PasswordChange is Json { password: account.Password, new_password: account.Password }

fn change_password(caller: SignedIn<Text>, request: Request, change: PasswordChange) -> Response {
  members.new_password(
    request,
    caller,
    change.password,
    change.new_password,
    database,
    (_, member) => member.to_response(),
  )
}

data NewCrew is Json { name: Text, password: Text, trade: Trade }
data CrewView is Json { id: Text, name: Text, trade: Trade }

fn add_crew(caller: Supervisor, request: Request, new: NewCrew) -> Response {
  password = members.hash_password(new.password, database)
  database.write(request, caller, (state, tx) => {
    member = members.add_account(edit tx, new.name, password, database)
    state.crews.insert(member.id, Crew { name: member.name, trade: new.trade })
    Created(CrewView { id: member.id, name: member.name, trade: new.trade }).respond()
  })
}

fn list_crews(_: Supervisor, request: Request, paging: Paging) -> Listing<CrewView> {
  database.read(request, state => {
    page = state.crews.all().page(paging.from, paging.limit, (id, crew) => {
      CrewView { id, name: crew.name, trade: crew.trade }
    })

    api.listing(page)
  })
}

fn remove_crew(caller: Supervisor, request: Request, id: Str) -> Response {
  database.write(request, caller, (state, tx) => {
    _ = error.found(state.crews.get(id))
    dispatch.release(edit state, dispatch.held_by(state, state.current_season(), id))
    state.crews.remove(id)
    members.remove_account(edit tx, id, members.as_staff(caller), database)
    http.empty(204)
  })
}

data SupervisorView is Json { id: Text, name: Text }

fn list_supervisors(_: Supervisor, request: Request, paging: Paging) -> Listing<SupervisorView> {
  accounts = database.members()
  request.compute(() => supervisor_page(accounts, paging))
}

// The crews' accounts are in the same list. Taking one account at a time lets a page be full, and
// have a `next` only if another supervisor follows.
fn supervisor_page(accounts: members.Members, paging: Paging) -> Listing<SupervisorView> {
  var items = List<SupervisorView>()
  var next: Text? = paging.from
  while next is some(cursor) {
    step = accounts.list(cursor, limit: 1)
    if step.items.first() is some(member) and access.is_supervisor(member.role) {
      if items.size == paging.limit { break }
      items.push(SupervisorView { id: member.id, name: member.name })
    }

    next = step.next
  }

  Listing { items, next }
}

fn has_supervisor(accounts: members.Members, id: Str) -> Bool {
  accounts.get(id) is some(member) and access.is_supervisor(member.role)
}

// The caller is always left. If two remove each other at once, the store refuses the second write,
// since its caller has gone.
fn remove_supervisor(caller: Supervisor, request: Request, id: Str) -> Response {
  database.write(request, caller, (_, tx) => {
    if not has_supervisor(tx.members, id) { fail error.not_found("that isn't a supervisor's id") }
    if id == tx.user_id {
      fail error.conflict("only another supervisor can remove you", code: "own_account")
    }

    // `as_staff` doesn't cover a member who has the caller's own role.
    members.remove_account(edit tx, id, members.allowed_by_app(), database)
    tx.guard_rule("a removal leaves a supervisor", has_supervisor(tx.members, tx.user_id))
    http.empty(204)
  })
}
