// These tests run the real main on a simulated network, disk and clock.
import server/scenarios { checkpoint, power_loss, send_sigterm, start, write_bytes }
import ./newsroom { seven_schedule }

with scenarios

const job_names: List<Text> = [
  "producer",
  "director.national",
  "director.nsw",
  "director.vic",
  "prompter.national",
  "prompter.nsw",
  "monitor",
]

fn token_of(job: Str) -> Text { "the-test-token-of-{job}" }

fn with_server(scenario: fn()) {
  tokens = job_names.map(job => "{job}:{token_of(job)}").join(",")
  scenarios.run(main, settings: ["--listen", "127.0.0.1:8090", "TOKENS={tokens}"], scenario)
}

// Sends a line on the named connection, which stays open. Returns whatever comes back.
fn send(connection: Str, line: Str) -> Text {
  write_bytes(connection, "{line}\n", 10s).bytes().utf8_lossy().trim_end()
}

fn sign_in(connection: Str, job: Str) { expect send(connection, "AUTH {token_of(job)}") == "OK" }

test "a client has to sign in before anything else runs" {
  with_server(() => {
    first_line = each("LIST", "AUTH wrong", "AUTH ", "")
    lines = "{first_line}\nAUTH {token_of("producer")}\nCREATE seven {seven_schedule}\n"
    reply = write_bytes("stranger", lines, 1s)
    expect reply.bytes().starts_with("ERR sign_in ") and reply.is_closed()

    sign_in("wall", "monitor")
    expect send("wall", "LIST") == "OK []"
  })
}

test "a token that names no job stops the server from starting" {
  with_server(() => {
    send_sigterm()
    since = checkpoint()
    start(["TOKENS=editor:the-test-token-of-editor"])
    expect since.exit_codes() == [2]
  })
}

test "a producer creates a bulletin, which survives a power failure" {
  with_server(() => {
    sign_in("wall", "monitor")
    expect send("wall", "CREATE seven {seven_schedule}").starts_with("ERR forbidden ")
    sign_in("desk", "producer")
    expect send("desk", "CREATE seven {seven_schedule}") == "OK"
    expect send("desk", "CREATE seven {seven_schedule}") == "ERR exists that name is taken"

    power_loss()
    start([])
    sign_in("later", "monitor")
    expect send("later", "LIST") == `OK ["seven"]`
  })
}

test "a bad schedule is refused, and the connection stays open" {
  with_server(() => {
    sign_in("desk", "producer")
    for (good, bad, code) in [
      (`"vic"`, `"nsw"`, "bad_regions"),
      (`"vic"`, `"national"`, "bad_regions"),
      (`"nsw","vic"`, "", "malformed"),
      (`"vic"`, `"Vic"`, "malformed"),
      (`"close"`, `"top"`, "bad_segments"),
      ("19:05:00", "19:02:00", "bad_time"),
      ("19:06:00", "20:05:01", "bad_time"),
      ("2030", "1969", "bad_time"),
      ("2030", "9999", "bad_time"),
      (`"split"`, `"spl\nit"`, "malformed"),
    ] {
      reply = send("desk", "CREATE seven {seven_schedule.replace(good, bad)}")
      expect reply.starts_with("ERR {code} ") and reply.lines().size == 1
    }

    expect send("desk", "LIST") == "OK []"
  })
}
