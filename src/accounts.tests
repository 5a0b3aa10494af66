import tasks
import server/scenarios { TestClient, anonymous, as_user, kill }
import ./scenes {
  account_id, all_cleaned, column, is_refused, new_crew, new_supervisor, restart_with_supervisor,
  supervisor, Team, with_server,
}

with scenarios

test "a crew can read the map until it's removed, and can't do the supervisor's work" {
  with_server(() => {
    boss = supervisor()
    crew = new_crew(boss, "jet1", "cleaning")
    expect is_refused(scenes.add_crew(boss, "jet1", "camera"), "taken")
    expect crew.get("/pipes").status() == 200
    expect crew.post("/manholes", `{"manholes":[]}`).status() == 403
    expect scenes.add_crew(crew, "jet2", "cleaning").status() == 403

    [id] = column(boss.get("/crews"), "items", "id") else panic("there's one crew")
    expect boss.delete("/crews/{id}").status() == 204
    expect crew.get("/pipes").status() == 401
  })
}

test "a new password ends the old sessions" {
  with_server(() => {
    boss = supervisor()
    reply = boss.post("/password", `{"password":"boss password","new_password":"a better phrase"}`)
    expect as_user("boss").with_login(reply).get("/crews").status() == 200
    expect boss.get("/crews").status() == 401
    expect anonymous().post("/login", `{"name":"boss","password":"a better phrase"}`).status()
      == 200
  })
}

test "the supervisors are listed in full pages, without the crews, and not to a crew" {
  with_server(() => {
    crew = new_crew(supervisor(), "jet1", "cleaning")
    chief = new_supervisor("chief")
    _ = new_crew(chief, "jet2", "cleaning")
    expect column(chief.get("/supervisors"), "items", "name") == ["boss", "chief"]
    expect not chief.get("/supervisors?limit=2").body.contains(`"next"`)
    expect crew.get("/supervisors").status() == 403

    _ = new_supervisor("deputy")
    first = chief.get("/supervisors?limit=2")
    expect column(first, "items", "name") == ["boss", "chief"]
    second = chief.get("/supervisors?limit=2&from={first.text_at("next")}")
    expect column(second, "items", "name") == ["deputy"] and not second.body.contains(`"next"`)

    // As in the other lists, what isn't a cursor gets the first page.
    expect chief.get("/supervisors?limit=2&from=zzz").body == first.body
  })
}

fn supervisor_names(client: TestClient) -> List<Text> {
  column(client.get("/supervisors"), "items", "name")
}

fn supervisor_path(client: TestClient, name: Str) -> Text {
  "/supervisors/{account_id(client, "/supervisors", name)}"
}

test "a removal has to come from one supervisor, and name another" {
  with_server(() => {
    crew = new_crew(supervisor(), "jet1", "cleaning")
    chief = new_supervisor("chief")
    own = chief.delete(supervisor_path(chief, "chief"))
    expect own.status() == 409 and is_refused(own, "own_account")
    expect chief.delete("/supervisors/{account_id(chief, "/crews", "jet1")}").status() == 404
    expect chief.delete("/supervisors/nobody").status() == 404
    expect crew.delete(supervisor_path(chief, "boss")).status() == 403
    expect crew.get("/pipes").status() == 200 and supervisor_names(chief) == ["boss", "chief"]
  })
}

test "a removed supervisor is shut out for good, and what they did stands" {
  with_server(() => {
    Team { boss, jetter, .. } = all_cleaned("AB BC CD")
    targets = boss.get("/targets").body
    (second_session, chief) = (supervisor(), new_supervisor("chief"))
    path = supervisor_path(chief, "boss")
    expect chief.delete(path).status() == 204
    if each<Str?>(none, "boss", "BOSS") is some(name) {
      kill()
      restart_with_supervisor(name)
    }

    expect boss.get("/targets").status() == 401 and second_session.get("/crews").status() == 401
    expect anonymous().post("/login", `{"name":"boss","password":"boss password"}`).status() == 401
    expect supervisor_names(chief) == ["chief"] and chief.delete(path).status() == 404
    expect jetter.get("/targets").body == targets
  })
}

test "a page of supervisors follows on from one that has since been removed" {
  with_server(() => {
    _ = new_supervisor("chief")
    _ = new_supervisor("deputy")
    boss = supervisor()
    next = boss.get("/supervisors?limit=2").text_at("next")
    expect boss.delete(supervisor_path(boss, "chief")).status() == 204
    expect column(boss.get("/supervisors?from={next}"), "items", "name") == ["deputy"]
  })
}

test "when two supervisors remove each other at once, one of them is left" {
  with_server(() => {
    (names, clients) = (["boss", "chief"], [supervisor(), new_supervisor("chief")])
    paths = names.map(name => supervisor_path(clients[0], name))
    replies = simulate(only: [], () => tasks.map_index(2, i => clients[i].delete(paths[1 - i])))
    winner = replies.find_where(reply => reply.status() == 204) else panic("neither was removed")
    expect supervisor_names(clients[winner]) == [names[winner]]
    expect replies[1 - winner].status() == 401
    expect clients[1 - winner].get("/supervisors").status() == 401
  })
}

test "whatever fails, an acknowledged removal is kept, and a supervisor is left" {
  with_server(() => {
    (names, clients) = (["boss", "chief"], [supervisor(), new_supervisor("chief")])
    paths = names.map(name => supervisor_path(clients[0], name))
    replies = simulate(() => tasks.map_index(2, i => clients[i].delete(paths[1 - i])))
    expect clients.any(client => client.get("/supervisors").status() == 200)
    for i, reply in replies {
      if reply.end is :status(204) { expect supervisor_names(clients[i]) == [names[i]] }
    }
  })
}
