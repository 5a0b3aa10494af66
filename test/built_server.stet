// Helpers for the scripts that run the built server.
import exec
import json { Json }
import settings
import web

data Token is Json { token: Text }

// Starts the server, and waits until it says that it's ready.
pub fn start(data_folder: Setting = "data") -> exec.Child {
  program = settings.program("PROGRAM") else panic("PROGRAM isn't set")
  options = exec.Start {
    output: :pipe,
    error: :inherit,
    overrides: exec.any_environment(),
    settings: [
      exec.EnvVar { name: "DATA", value: data_folder },
      exec.EnvVar { name: "SUPERVISOR_NAME", value: "boss" },
      exec.EnvVar { name: "SUPERVISOR_PASSWORD", value: "boss password" },
    ],
  }

  :started(server) = exec.start(program, options) else panic("the server didn't start")
  if Exec.stream(server, :output)?.next() is none { panic("the server didn't start") }
  server
}

fn log_in(name: Str) -> web.Client {
  url = settings.url("URL") else panic("URL isn't set")
  var client = web.Client { site: web.site(url), timeout: 60s }
  login = json.object().put("name", name).put("password", "{name} password").finish()
  client.auth = web.bearer_from_secret(client.post_json<Token>("/login", login).token, url)
  client
}

fn new_crew(boss: web.Client, trade: Str) -> web.Client {
  crew = json.object().put("name", trade).put("password", "{trade} password").put("trade", trade)
  _ = boss.post_json<json.Tree>("/crews", crew.finish())
  log_in(trade)
}

pub data Team { boss: web.Client, jetter: web.Client, camera: web.Client }

// Logs the supervisor in, and adds a crew of each trade, which is named for it.
pub fn hire_team() -> Team {
  boss = log_in("boss")
  Team { boss, jetter: new_crew(boss, "cleaning"), camera: new_crew(boss, "camera") }
}

pub fn verify(what: Literal, holds: Bool) {
  if not holds { panic("wrong: {what}") }
}
