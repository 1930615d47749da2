// What the scripts share. They run the built server on real sockets and files.
import exec
import settings
import web

const token = "a-token-for-this-script"

// Starts the server, and waits until it says that it's ready.
pub fn start(more_env: [exec.Variable] = []) -> exec.Child {
  program = settings.program("PROGRAM") else panic("PROGRAM isn't set")
  var env: List<exec.Variable> = [
    exec.Variable { name: "OPERATOR_TOKENS", value: "olga:{token}" },
    exec.Variable { name: "GATEWAY_TOKENS", value: "edge:another-{token}" },
  ]
  env.extend(more_env)

  options = exec.Start { output: :pipe, error: :inherit, env, overrides: exec.any_environment() }
  :started(server) = exec.start(program, options) else panic("the server didn't start")
  if Exec.stream(server, :output)?.next() is none { panic("the server didn't start") }
  server
}

pub fn operator() -> web.Client { client(token) }
pub fn gateway() -> web.Client { client("another-{token}") }

fn client(secret: Str) -> web.Client {
  url = settings.url("URL") else panic("URL isn't set")
  web.Client { site: web.site(url), auth: web.bearer_from_secret(secret, url) }
}

pub fn send(
  api: web.Client,
  method: Str,
  path: Url,
  body: Str,
  headers: [(Str, Str)] = [],
) -> web.Response {
  sent = api.send(path, web.Request { method, headers, body: :bytes("application/json", body) })
  :response(response) = sent else panic("there was no response")
  response
}

// Returns the body of the response, which has to have this status.
pub fn call(api: web.Client, method: Str, path: Url, body: Str, status: Int) -> List<u8> {
  response = send(api, method, path, body)
  if response.status != status { panic("expected {status}, and got {response.status}") }
  response.body
}

// Returns the members "f0", "f1" and so on, each with this value.
pub fn members(count: Size, value: Str) -> Text {
  List.filled_by(count, i => "\"f{i}\":{value}").join(",")
}
