// Starts the built server, whose path is in PROGRAM, and talks to it for the scripts.
import exec
import json
import net
import time
import server/listener

pub const region_count = 16
const max_reply_size = 8 << 20

const tokens: Setting = """
  \{
    "the-test-token-of-producer": "producer",
    "the-test-token-of-director.national": "director.national",
    "the-test-token-of-director.region-0": "director.region-0",
    "the-test-token-of-prompter.region-0": "prompter.region-0",
    "the-test-token-of-monitor": "monitor"
  }
  """

pub unique type Client { pub socket: net.Conn, pub connection: listener.Connection }

pub fn dial(port: net.Port) -> Client {
  socket = net.connect("127.0.0.1", port)
  connection = listener.wrap_outgoing(socket.id(), 30s)
  Client { socket, connection }
}

pub fn connect(port: net.Port, job: Str) -> Client {
  var client = dial(port)
  client.must("AUTH the-test-token-of-{job}")
  client
}

pub fn Client.read_line(edit self) -> Text { @connection.read_line(max_reply_size).utf8_lossy() }

pub fn Client.ask(edit self, line: Str) -> Text {
  @connection.send("{line}\n")
  @read_line()
}

pub fn Client.is_closed(edit self) -> Bool {
  _ = @read_line() catch reason { return reason is :closed }
  false
}

pub fn Client.must(edit self, line: Str) {
  reply = @ask(line)
  if reply != "OK" { panic("{line.first_bytes(80)} got {reply}") }
}

// Reads updates until one has this text.
pub fn Client.await_update(edit self, text: Str) {
  for _ in 0..1_000 {
    if @read_line().contains(text) { return }
  }

  panic("no update had {text}")
}

// Every second segment is a split, and each lasts an hour.
pub fn largest_schedule() -> Text {
  starts = Clock.now()
  regions = List.filled_by(region_count, i => "region-{i}")
  segments = List.filled_by(24, i => {
    segment = json.object().put("name", "segment-{i}").put("split", i % 2 == 0)
    segment.put("join", time.format(starts + 1h * (i + 1))).finish()
  })

  `{"regions":`
    + json.encode(regions)
    + `,"starts":"`
    + time.format(starts)
    + `","segments":[`
    + segments.join(",")
    + "]}"
}

pub fn start_server(port: net.Port, more_settings: [exec.EnvVar] = []) -> exec.Child {
  program = Env.get("PROGRAM") else panic("PROGRAM isn't set")
  command = exec.any_program(program, ["--listen", "127.0.0.1:{port}"])
  options = exec.Start {
    output: :pipe,
    error: :inherit,
    settings: [exec.EnvVar { name: "TOKENS", value: tokens }] + more_settings,
  }

  :started(server) = exec.start(command, options) else panic("the server didn't start")
  if Exec.stream(server, :output)?.next() is none { panic("the server didn't start") }
  server
}

pub fn start_small_server(port: net.Port) -> exec.Child {
  start_server(port, [exec.EnvVar { name: "STET_MEMORY", value: "256M" }])
}
