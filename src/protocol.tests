expect parse_request("read user a  b\r")
  == Request { effect: :read, endpoint: "user", body: "a  b\r" }

expect parse_request("write ping") == Request { effect: :write, endpoint: "ping", body: [] }
expect parse_request("read {"e".repeat(128)}") is not none

test "a request needs an exact mark and a printable endpoint" {
  line = each(
    "",
    "read",
    "read ",
    "read  user",
    "READ user",
    " read user",
    "reader user",
    "read us\ter",
    "read caf\u{e9}",
    "read {"e".repeat(129)}",
  )
  expect parse_request(line) is none
}

test "an answer needs a number" {
  line = each("answer", "answer ", "answer x y", "answer -1 y", "answer 99999999999999999999 y")
  expect parse_answer(line) is none
}

test "a body reaches a service byte for byte" (body: List<u8>) {
  request = parse_request(concat(["write user ", body])) else panic("it's a request")
  expect call_line(7, request) == concat(["write 7 user ", body, "\n"])
}

test "an answer is read byte for byte" (sent: List<u8>) {
  expect parse_answer(concat(["answer 7 ", sent])) is some((7, answer)) and answer == sent
}

test "a service's line is at most 20 bytes over the limit, apart from its LF" {
  line = "write user ".pad_end(max_line_size, 'x')
  request = parse_request(line) else panic("it's a request")
  expect call_line(Int.max_value(), request).size - 1 == max_line_size + 20
}

test "a rule's field is the rest of the line" {
  field: Text = each("$.a", `$["by id"] `, "$ ignore $\r", "$.{"é".repeat(99)}")
  expect parse_command("rule e ignore {field}")
    == :rule(NewRule { endpoint: "e", field, how: :ignore, how_as_written: "ignore" })
  expect parse_command("unrule e {field}") == :unrule("e", field)
}

test "a rule needs an endpoint, and a field of up to 200 bytes of UTF-8 that begins with $" {
  (command, how) = each(("rule", " ignore"), ("unrule", ""))
  fields: List<List<u8>> = ["", "a", " $.a", concat(["$.a", "é".repeat(99)]), ['$', 0xe9]]
  for field in fields {
    expect parse_command(concat(["{command} e{how} ", field])) == :bad_rule
  }

  for endpoint in ["", "é", "e".repeat(129)] {
    expect parse_command("{command} {endpoint}{how} $.a") == :bad_rule
  }
}

test "any other line isn't a command" {
  expect parse_command(each("", "report ", "reset e", "rules", " rule", "RULE e ignore $.a"))
    is none
}
