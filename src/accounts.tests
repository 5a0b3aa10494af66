import server/scenarios { anonymous, as_user }
import ./scenes { column, is_refused, new_crew, new_supervisor, supervisor, with_server }

with scenarios

test "a crew can read the map until it's removed, and can't do the supervisor's work" {
  with_server(() => {
    boss = supervisor()
    crew = new_crew(boss, "jet1", "cleaning")
    expect is_refused(scenes.add_crew(boss, "jet1", "camera"), "taken")
    expect crew.get("/pipes").status() == 200
    expect crew.post("/manholes", `{"manholes":[]}`).status() == 403
    expect scenes.add_crew(crew, "jet2", "cleaning").status() == 403

    [id] = column(boss.get("/crews"), "items", "id") else panic("there's one crew")
    expect boss.delete("/crews/{id}").status() == 204
    expect crew.get("/pipes").status() == 401
  })
}

test "a new password ends the old sessions" {
  with_server(() => {
    boss = supervisor()
    reply = boss.post("/password", `{"password":"boss password","new_password":"a better phrase"}`)
    expect as_user("boss").with_login(reply).get("/crews").status() == 200
    expect boss.get("/crews").status() == 401
    expect anonymous().post("/login", `{"name":"boss","password":"a better phrase"}`).status()
      == 200
  })
}

test "the supervisors are listed in full pages, without the crews, and not to a crew" {
  with_server(() => {
    crew = new_crew(supervisor(), "jet1", "cleaning")
    chief = new_supervisor("chief")
    _ = new_crew(chief, "jet2", "cleaning")
    expect column(chief.get("/supervisors"), "items", "name") == ["boss", "chief"]
    expect not chief.get("/supervisors?limit=2").body.contains(`"next"`)
    expect crew.get("/supervisors").status() == 403

    _ = new_supervisor("deputy")
    first = chief.get("/supervisors?limit=2")
    expect column(first, "items", "name") == ["boss", "chief"]
    second = chief.get("/supervisors?limit=2&from={first.text_at("next")}")
    expect column(second, "items", "name") == ["deputy"] and not second.body.contains(`"next"`)

    // As in the other lists, what isn't a cursor gets the first page.
    expect chief.get("/supervisors?limit=2&from=zzz").body == first.body
  })
}
