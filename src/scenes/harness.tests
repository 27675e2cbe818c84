// What the scenes share. A scene runs the real main on a simulated network and clock, and plays the
// clients and the services. A service's connection is named after its role.
import net
import tasks
import server/scenarios { close, connect_to, wait, write_bytes }
import ../main
import ../protocol { Role }

// Runs the relay with no service connected. Without a `timeout`, it has its default of 30 s.
pub fn with_server(scenario: fn(), timeout: Str? = none, resends: Bool = false) {
  roles = ["primary", "secondary", "candidate", "operator"]
  tokens = roles.map(role => "{role}:{token_of(role)}").join(",")
  var settings: List<Text> = ["--listen", "127.0.0.1:8090", "--control", "127.0.0.1:7001"]
  if timeout is some(duration) { settings += ["--timeout", "{duration}"] }
  if resends { settings.push("--resend") }
  scenarios.run(main.main, settings: settings + ["TOKENS={tokens}"], scenario)
}

// Runs the relay with all three services logged in.
pub fn with_services(scenario: fn(), timeout: Str? = none, resends: Bool = false) {
  with_server(timeout: timeout, resends: resends, scenario: () => {
    log_in_services()
    scenario()
  })
}

// Sends text on the named connection, which stays open, and returns what arrives within 200 ms.
pub fn send_and_wait(connection: Str, text: Str) -> Text {
  write_bytes(connection, text, 200ms).bytes().utf8_lossy()
}

// Returns only what arrives within 5 ms, so that many of these don't add up to a timeout.
pub fn send_and_poll(connection: Str, text: Str) -> Text {
  write_bytes(connection, text, 5ms).bytes().utf8_lossy()
}

pub fn wait_for_text(connection: Str) -> Text { send_and_wait(connection, "") }

pub fn poll(connection: Str) -> Text { send_and_poll(connection, "") }

pub fn is_last_reply(connection: Str, text: Str, expected: Str) -> Bool {
  reply = write_bytes(connection, text, 200ms)
  reply.bytes() == expected.bytes and reply.is_closed()
}

pub fn use_control_port(connection: Str) { connect_to(connection, 7001) }

pub fn token_of(role: Str) -> Text { "{role}-0123456789abcdef" }

pub fn log_in_on(connection: Str, role: Str) {
  use_control_port(connection)
  expect send_and_wait(connection, "login {token_of(role)}\n") == "ok {role}\n"
}

pub fn log_in(role: Str) { log_in_on(role, role) }

pub fn log_in_services() {
  for role in ["primary", "secondary", "candidate"] { log_in(role) }
}

// Returns what a service that logs in on the named connection is sent within 3 s. The relay has to
// hang up on one that it turns away.
pub fn ask_for_role(connection: Str, role: Str) -> Text {
  use_control_port(connection)
  reply = write_bytes(connection, "login {token_of(role)}\n", 3s)
  if reply.bytes() == "error taken\n".bytes { expect reply.is_closed() }
  reply.bytes().utf8_lossy()
}

// Logs a primary in on the named connection, and returns the requests that it's sent at once.
pub fn next_primary(connection: Str) -> Text {
  use_control_port(connection)
  (greeting, requests) = send_and_poll(connection, "login {token_of("primary")}\n").cut('\n')
  expect greeting == "ok primary"
  requests else panic("the greeting has no LF")
}

pub fn answer(role: Str, id: Int, text: Str) { _ = send_and_wait(role, "answer {id} {text}\n") }

// Sends the relay's `id`th request, and the services' answers in the order of their roles. Those
// that `answers` doesn't reach stay silent.
pub fn play(id: Int, request: Str, answers: [List<u8>]) {
  _ = send_and_poll("client", "{request}\n")
  for i, text in answers {
    _ = write_bytes(Role.all[i].name, concat(["answer {id} ", text, "\n"]), 5ms)
  }

  expect write_bytes("client", "", 5ms).bytes() == concat(["ok ", answers[0], "\n"])
}

// A service that reads only as much as it's told to. A named connection reads all that comes.
pub type SlowService { pub socket: net.Conn, pub readonly received: List<u8> = [] }

pub fn SlowService.new(role: Role) -> SlowService {
  :ok(socket) = Net.connect("127.0.0.1", 7001) else panic("the relay isn't listening")
  expect Net.write(socket, "login {token_of(role.name)}\n") is :sent
  var service = SlowService { socket }
  service.read(100)
  expect replace(edit service.received, []) == "ok {role.name}\n".bytes
  service
}

// Reads `size` more bytes, or all that come if that's fewer.
pub fn SlowService.read(edit self, size: Int) {
  end = @received.size + size
  while @received.size < end {
    wanted = end - @received.size
    outcome = tasks.limit_waits(5ms, () => Net.read(@socket, edit @received, wanted))
    if outcome is not :ok(_) { return }
  }
}

pub type Kilobytes = Int where 0 <= it <= 100

pub fn operate(commands: [Str]) {
  log_in("operator")
  for command in commands { expect send_and_poll("operator", "{command}\n") == "ok\n" }
  close("operator")
}

// Returns the lines of the report, after the one that counts them.
pub fn read_report() -> List<Text> {
  log_in("operator")
  lines = send_and_wait("operator", "report\n").lines().map(line => "{line}")
  close("operator")
  expect lines[0] == "ok {lines.size - 1}"
  copy lines[1..]
}

pub fn read_comparisons() -> Text { read_report()[1] }

// Lets requests with a timeout of 1 s run out, and returns the lines after the `relay` line.
pub fn settled_report() -> List<Text> {
  wait(2s)
  report = read_report()
  expect report[0].ends_with(`"pending":0}`)
  copy report[1..]
}

// The report's `comparisons` line, with these counts.
pub fn comparisons(
  compared: Int,
  differed: Int = 0,
  unchecked: Int = 0,
  unanswered: Int = 0,
  excused: Int = 0,
) -> Text {
  "comparisons \{\"compared\":{compared},\"differed\":{differed},\"partly_listed\":0,"
    + "\"unchecked\":{unchecked},\"unanswered\":{unanswered},\"excused\":{excused}}"
}
