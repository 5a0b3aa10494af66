// No write takes a query. One that ignored `?season=1` would change the season under way.
import server/scenarios
import ./scenes {
  all_cleaned, claimed, clean, column, pipes_in, post_pipes, post_targets, Team, with_server,
}

with scenarios

test "a write that names a season or a time in its query is refused" {
  with_server(() => {
    Team { boss, jetter, .. } = all_cleaned("AB")
    _ = (post_pipes(boss, "BC"), boss.post("/seasons", `{"name":"Fall"}`), post_targets(boss, "AB"))
    clean(jetter, "AB")
    for query in ["season=1", "season=2", "seson=1"] {
      expect boss.delete("/targets/AB/cleaning?{query}").status() == 400
    }

    expect boss.put("/targets/AB/waiver?season=1", `{"reason":"buried"}`).status() == 400
    expect boss.post("/targets?season=1", `{"pipes":["BC"]}`).status() == 400
    for season in 1..=2 {
      targets = boss.get("/targets?season={season}")
      expect pipes_in(targets) == "AB" and column(targets, "items", "stage") == ["to_film"]
    }

    expect boss.delete("/targets/AB/cleaning").status() == 204 and claimed(jetter, "AB") == "AB"
    expect jetter.post("/targets/AB/cleaning?cleaned_at={Clock.now()}", `{}`).status() == 400
    expect column(jetter.get("/claims"), "items", "job.pipe") == ["AB"]
  })
}
