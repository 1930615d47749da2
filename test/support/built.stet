// Starts, calls and stops the built server, on real sockets and files.
import exec
import settings
import web

const token = "a-token-for-this-script"

// Starts the server, and waits until it says that it's ready.
pub fn start(more_env: [exec.Variable] = []) -> exec.Child {
  program = settings.program("PROGRAM") else panic("PROGRAM isn't set")
  var env: List<exec.Variable> = [
    exec.Variable { name: "OPERATOR_TOKENS", value: "olga:{token}" },
    exec.Variable { name: "GATEWAY_TOKENS", value: "edge:another-{token}" },
  ]
  env.extend(more_env)

  options = exec.Start { output: :pipe, error: :inherit, env, overrides: exec.any_environment() }
  :started(server) = exec.start(program, options) else panic("the server didn't start")
  if Exec.stream(server, :output)?.next() is none { panic("the server didn't start") }
  server
}

pub fn start_with_memory(limit: Str) -> exec.Child {
  start([exec.Variable { name: "STET_MEMORY", value: limit }])
}

pub fn stop(take server: exec.Child) {
  if exec.stop(server, :term, 10s) is not :exited(0) { panic("the server didn't stop cleanly") }
}

pub fn kill(take server: exec.Child) { _ = exec.stop(server, :kill, 0s) }

pub fn operator() -> web.Client { client(token) }
pub fn gateway() -> web.Client { client("another-{token}") }

fn client(secret: Str) -> web.Client {
  url = settings.url("URL") else panic("URL isn't set")
  web.Client { site: web.site(url), auth: web.bearer_from_secret(secret, url) }
}

// `key` is an idempotency key to send.
pub fn send(
  sender: web.Client,
  method: Str,
  path: Url,
  body: Str,
  key: Str? = none,
) -> web.Response {
  var headers = List<(Str, Str)>()
  if key is some(value) { headers.push(("idempotency-key", value)) }
  sent = sender.send(path, web.Request { method, headers, body: :bytes("application/json", body) })
  :response(response) = sent else panic("there was no response")
  response
}

pub fn expect_status(status: Int, response: web.Response) {
  if response.status != status { panic("expected {status}, and got {response.status}") }
}

// Returns the members "f0", "f1" and so on, each with this value.
pub fn members(count: Size, value: Str) -> Text {
  List.filled_by(count, i => "\"f{i}\":{value}").join(",")
}
