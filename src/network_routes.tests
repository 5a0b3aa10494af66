import server/scenarios { anonymous, stored_rows }
import ./scenes { supervisor, with_server }

with scenarios

test "a supervisor loads manholes, and loading one again replaces it" {
  with_server(() => {
    boss = supervisor()
    body = `{"manholes":[{"id":"A","location":"Elm St"},{"id":"B"}]}`
    expect anonymous().post("/manholes", body).status() == 401
    for _ in 0..2 { expect boss.post("/manholes", body).int_at("loaded") == 2 }
    expect stored_rows("network.manholes").size == 2
  })
}

test "a batch with a bad or repeated id saves nothing" {
  with_server(() => {
    id = each("A", "", "..", "a/b", "é", "x".repeat(65))
    reply = supervisor().post("/manholes", "\{\"manholes\":[\{\"id\":\"A\"},\{\"id\":\"{id}\"}]}")
    expect reply.status() == 400 and reply.text_at("field") == "manholes[1].id"
    expect stored_rows("network.manholes").is_empty()
  })
}
