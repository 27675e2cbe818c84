expect parse_request("read user a  b\r")
  == Request { effect: :read, endpoint: "user", body: "a  b\r" }

expect parse_request("write ping") == Request { effect: :write, endpoint: "ping", body: [] }
expect parse_request("read {"e".repeat(128)}") is not none

test "a request needs an exact mark and a printable endpoint" {
  line = each(
    "",
    "read",
    "read ",
    "read  user",
    "READ user",
    " read user",
    "reader user",
    "read us\ter",
    "read caf\u{e9}",
    "read {"e".repeat(129)}",
  )
  expect parse_request(line) is none
}

test "an answer needs a number" {
  line = each("answer", "answer ", "answer x y", "answer -1 y", "answer 99999999999999999999 y")
  expect parse_answer(line) is none
}

test "a body reaches a service byte for byte" (body: List<u8>) {
  request = parse_request(concat(["write user ", body])) else panic("it's a request")
  expect call_line(7, request) == concat(["write 7 user ", body, "\n"])
}

test "an answer is read byte for byte" (sent: List<u8>) {
  expect parse_answer(concat(["answer 7 ", sent])) is some((7, answer)) and answer == sent
}

test "a service's line is at most 20 bytes over the limit, apart from its LF" {
  line = "write user ".pad_end(max_line_size, 'x')
  request = parse_request(line) else panic("it's a request")
  expect call_line(Int.max_value(), request).size - 1 == max_line_size + 20
}
