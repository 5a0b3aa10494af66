import server/scenarios
import ./scenes { supervisor, with_server }

test "a session ends at logout" with scenarios {
  with_server(() => {
    boss = supervisor()
    expect boss.post("/logout", "").status() == 204
    expect boss.post("/manholes", `{"manholes":[]}`).status() == 401
  })
}
