// The lines that travel between the relay and those who connect to it. A line ends at LF alone, and
// a CR is data like any other byte, so that bodies and answers pass through unchanged.
import ./rules { Field, How }
import ./tolerance { Amount }

const max_word_size = 128
pub const max_line_size = 1 << 20

// The primary and the secondary run the old code, and the candidate runs the new.
pub type Role = primary | secondary | candidate

// The services that are sent copies of the reads, and whose answers no client gets.
pub table Shadow | role: Role {
  secondary      | :secondary
  candidate      | :candidate
}

pub table as_shadow(role: Role) -> Shadow? {
  :primary   => none
  :secondary => :secondary
  :candidate => :candidate
}

// A client marks a request that has side effects as a write.
pub type Effect = read | write

// The form of an endpoint and of a key's name. Each has more after it in its line, so it can't hold
// a space, and each is kept and shown whole in the report, so it's short and printable.
pub type Word = Text where 1 <= it.size <= max_word_size and it.bytes.all(byte => byte is '!'..='~')

pub type Endpoint = Word

pub data Request { effect: Effect, endpoint: Endpoint, body: List<u8> }

// The relay numbers each request that it passes on, and a service's answer repeats the number.
pub type CallId = Int

// Requests that have yet to be written to one service.
pub type Outbox = Map<CallId, Frozen<Request>>

// It's shared, so that keeping an answer for a comparison doesn't copy it.
pub type Answer = Frozen<List<u8>>

pub type Reply =
  | answer(Answer)
  | unavailable      // No primary was connected, so the request went nowhere.
  | lost             // The primary disconnected before it answered.
  | timeout          // The primary didn't answer in time.
  | answer_too_long  // The primary's line was over the limit.

pub data NewRule { endpoint: Endpoint, field: Field, how: How, how_as_written: Text }
  where rules.suits(how, field)

// What an operator may ask for.
pub type Command =
  | report
  | reset
  | rule(NewRule)
  | unrule(Endpoint, Field)
  | bad_rule  // Either of those two, but malformed.

pub fn parse_command(line: [u8]) -> Command? {
  (word, rest) = line.cut(' ')
  match try word.utf8() {
    "report" if rest is none => :report
    "reset" if rest is none => :reset
    "rule" => parse_rule(rest else []) else :bad_rule
    "unrule" => parse_unrule(rest else []) else :bad_rule
    else => none
  }
}

// Reads `ENDPOINT HOW FIELD`.
fn parse_rule(arguments: [u8]) -> Command? {
  (endpoint, rest) = try first_word(try arguments.utf8())
  (how, field) = try parse_how(rest)
  if not rules.suits(how, field) { return none }
  :rule(NewRule {
    endpoint: try Endpoint.of(endpoint),
    field: try Field.of(field),
    how,
    how_as_written: rest.trim_suffix(" {field}"),
  })
}

// Reads the HOW that `text` begins with, and returns it with what follows.
fn parse_how(text: Str) -> (How, Str)? {
  (word, rest) = try first_word(text)
  match word {
    "ignore" => (:ignore, rest)
    "map" => (:map, rest)
    "unordered" => (:unordered, rest)
    "key" => {
      (name, field) = try first_word(rest)
      (:key(try Word.of(name)), field)
    }
    "within" => {
      (amount, field) = try first_word(rest)
      (:within(try Amount.of(amount)), field)
    }
    else => none
  }
}

// Reads `ENDPOINT FIELD`.
fn parse_unrule(arguments: [u8]) -> Command? {
  (endpoint, field) = try first_word(try arguments.utf8())
  :unrule(try Endpoint.of(endpoint), try Field.of(field))
}

fn first_word(text: Str) -> (Str, Str)? {
  (word, rest) = text.cut(' ')
  (word, try rest)
}

// Returns the token of a `login TOKEN` line.
pub fn parse_login(line: [u8]) -> Str? { (try line.strip_prefix("login ")).utf8() }

spec fn mark_of(effect: Effect) -> [u8] {
  if effect is :read { "read ".bytes } else { "write ".bytes }
}

// Whether `line` is how a client writes `request`. It may leave out the space before an empty body.
spec fn spells(line: [u8], request: Request) -> Bool {
  head = mark_of(request.effect) + request.endpoint.bytes
  line == head + " ".bytes + request.body or (line == head and request.body.size == 0)
}

// Reads a client's `read ENDPOINT BODY` or `write ENDPOINT BODY`.
pub fn parse_request(line: [u8]) -> Request? {
  claim if result is some(request) { line.starts_with("read ") == (request.effect is :read) }

  // It reads every request that a client could write, and takes nothing else for one.
  claim every request: Request { spells(line, request) == (result == request) }

  if line.strip_prefix("read ") is some(rest) { return parse_target(:read, rest) }
  parse_target(:write, try line.strip_prefix("write "))
}

fn parse_target(effect: Effect, target: [u8]) -> Request? {
  (endpoint, body) = target.cut(' ')
  Request { effect, endpoint: try Endpoint.of(try endpoint.utf8()), body: copy (body else []) }
}

// Reads a service's `answer ID ANSWER`.
pub fn parse_answer(line: [u8]) -> (CallId, [u8])? {
  claim if result is some((id, answer)) {
    line.starts_with("answer ")
      and line[7..].cut(' ') is (digits, rest)
      and digits.parse_digits(10) == id
      and answer == (rest else [])
  }

  // Any answer to any request is read as it was sent.
  claim every id: CallId {
    if id >= 0 and line.starts_with("answer ".bytes + decimal(id) + " ".bytes) {
      result is some((read_id, answer))
        and read_id == id
        and line == "answer ".bytes + decimal(id) + " ".bytes + answer
    }
  }

  (id, answer) = (try line.strip_prefix("answer ")).cut(' ')
  (try id.parse_digits(10), answer else [])
}

// Every service gets the same line for a request.
pub fn call_line(id: CallId, request: Request) -> List<u8> {
  claim result
    == mark_of(request.effect)
      + signed_decimal(id)
      + " ".bytes
      + request.endpoint.bytes
      + " ".bytes
      + request.body
      + "\n".bytes

  concat(["{request.effect.name} {id} {request.endpoint} ", request.body, "\n"])
}

pub fn reply_line(reply: Reply) -> List<u8> {
  claim if reply is :answer(answer) { result == "ok ".bytes + answer.value + "\n".bytes }
  claim if reply is not :answer(_) { result.starts_with("error ") }

  // Only a request that went nowhere is called unavailable, since a client may safely repeat that.
  claim (result == "error unavailable\n".bytes) == (reply is :unavailable)
  claim (result == "error lost\n".bytes) == (reply is :lost)

  match reply {
    :answer(answer) => concat(["ok ", answer.value, "\n"])
    :unavailable => "error unavailable\n"
    :lost => "error lost\n"
    :timeout => "error timeout\n"
    :answer_too_long => "error answer_too_long\n"
  }
}
