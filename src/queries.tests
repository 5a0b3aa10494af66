// No write takes a query. One that ignored `?season=1` would change the season under way.
import server/scenarios { anonymous, fill_in_path, kill, served_routes, start }
import ./scenes {
  all_cleaned, claimed, clean, column, is_refused, new_crew, pipes_in, plan, post_claim, post_pipes,
  post_targets, saved_work, Team, with_server,
}

with scenarios

test "a write that names a season or a time in its query is refused" {
  with_server(() => {
    Team { boss, jetter, .. } = all_cleaned("AB")
    _ = (post_pipes(boss, "BC"), boss.post("/seasons", `{"name":"Fall"}`), post_targets(boss, "AB"))
    clean(jetter, "AB")
    for query in ["season=1", "season=2", "seson=1"] {
      expect boss.delete("/targets/AB/cleaning?{query}").status() == 400
    }

    expect boss.put("/targets/AB/waiver?season=1", `{"reason":"buried"}`).status() == 400
    expect boss.post("/targets?season=1", `{"pipes":["BC"]}`).status() == 400
    for season in 1..=2 {
      targets = boss.get("/targets?season={season}")
      expect pipes_in(targets) == "AB" and column(targets, "items", "stage") == ["to_film"]
    }

    expect boss.delete("/targets/AB/cleaning").status() == 204 and claimed(jetter, "AB") == "AB"
    expect jetter.post("/targets/AB/cleaning?cleaned_at={Clock.now()}", `{}`).status() == 400
    expect column(jetter.get("/claims"), "items", "job.pipe") == ["AB"]
  })
}

const sign_in_paths: List<Text> = ["/login", "/logout", "/password"]

// It asks the server for its routes, so it covers any that's added later.
test "every write refuses any query parameter, and saves nothing" {
  with_server(() => {
    Team { boss, jetter, .. } = all_cleaned("AB BC")
    _ = (jetter.post("/pipes/AB/washes", ""), claimed(jetter, "BC"))
    before = saved_work()
    writes = served_routes().filter(((method, pattern)) => {
      method is not "GET" | "HEAD" and not sign_in_paths.has(pattern)
    })

    expect writes.has(("DELETE", "/targets/:id/cleaning"))
    for (method, pattern) in writes {
      for path in fill_in_path(pattern, ["AB", "BC"]) {
        for query in "season=1 x=1&y=2 season= season =1 &x %73eason=1 %ff ?".words() {
          reply = boss.call(method, "{path}?{query}", "")

          // The code tells this from a refusal of the empty body.
          expect reply.status() == 400 and reply.text_at("error") == "has_query"
        }
      }
    }

    expect saved_work() == before
  })
}

test "a query changes nothing about reads, accounts, or the refusals that come before it" {
  with_server(() => {
    Team { boss, jetter, .. } = all_cleaned("AB")
    expect boss.get("/targets/AB?seson=1").status() == 200
    expect anonymous().delete("/targets/AB/cleaning?season=1").status() == 401
    expect jetter.delete("/targets/AB/cleaning?season=1").status() == 403
    expect boss.delete("/nowhere?season=1").status() == 404
    expect boss.put("/targets/AB/cleaning?season=1", "").status() == 405

    // These have no parameter.
    expect boss.delete("/targets/AB/cleaning{each("?", "?&")}").status() == 204

    login = "name=boss&password=boss+password"
    expect anonymous().post("/login?next=home", login, :form).status() == 200
    expect jetter.post("/logout?next=home", "").status() == 204
    change = `{"password":"boss password","new_password":"another password"}`
    expect boss.post("/password?next=home", change).status() == 200
  })
}

test "a write that's refused for its query doesn't use up its idempotency key" {
  with_server(() => {
    jetter = new_crew(plan("AB", targets: "AB"), "jet1", "cleaning")
    keyed = jetter.with_header("idempotency-key", "claim")
    refusal = keyed.post("/claims?x=1", `{"start":"AB","max_pipes":1}`)
    expect refusal.status() == 400 and is_refused(refusal, "has_query")
    first = post_claim(keyed, "AB")
    expect first.status() == 201

    repeat = post_claim(keyed, "AB")
    kill()
    start([])
    for reply in [repeat, post_claim(keyed, "AB")] {
      expect reply.status() == 201 and reply.body == first.body
    }

    unkeyed = post_claim(jetter, "AB")
    expect unkeyed.status() == 409 and is_refused(unkeyed, "held")
    expect jetter.get("/claims").int_at("items.size") == 1
  })
}
