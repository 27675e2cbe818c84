// What can be done without the right token.
import server/scenarios
import ./harness {
  is_last_reply, log_in, log_in_services, operate, send_and_wait, settled_report, token_of,
  use_control_port, wait_for_text, with_server, with_services,
}

with scenarios

test "a token decides the role, and a wrong one gets nothing" {
  with_services(() => {
    for connection in ["a", "b", "c", "d"] { use_control_port(connection) }
    expect is_last_reply("a", "login primary\n", "error denied\n")
    expect is_last_reply("b", "login \n", "error denied\n")
    expect is_last_reply("c", "answer 1 forged\n", "error bad_line\n")
    expect is_last_reply("d", "report\n", "error bad_line\n")

    // Nobody logs in at the clients' port.
    expect is_last_reply("e", "login {token_of("operator")}\n", "error bad_line\n")
    expect is_last_reply("f", "answer 1 forged\n", "error bad_line\n")
  })
}

test "a refusal says nothing of a token, and guessing locks out nobody who has one" {
  with_server(() => {
    token = token_of("operator")
    for i, near_miss in ["{token[..token.size - 1]}", "{token}0", "{token}\r", "operator:{token}"] {
      use_control_port("near-{i}")
      expect is_last_reply("near-{i}", "login {near_miss}\nreport\n", "error denied\n")
    }

    // A scene dials from a local address, whose guesses the library doesn't throttle.
    for i in 0..40 {
      use_control_port("guess")
      expect is_last_reply("guess", "login {i}\nreport\n", "error denied\n")
    }

    log_in_services()
  })
}

test "only the operator can read or reset the report, and it can't answer" {
  with_services(() => {
    log_in("operator")
    command = each("report\n", "reset\n")
    expect is_last_reply("a", command, "error bad_line\n")
    expect is_last_reply("candidate", command, "")

    _ = send_and_wait("b", "read user\n")
    expect is_last_reply("operator", "answer 1 forged\n", "error bad_line\n")
    expect wait_for_text("b") == ""
  })
}

test "only the operator can change a rule" {
  command = each("rule e ignore $.a\n", "unrule e $.b\n")
  with_services(timeout: "1s", scenario: () => {
    operate(["rule e ignore $.b"])
    use_control_port("stranger")
    expect is_last_reply("client", command, "error bad_line\n")
    expect is_last_reply("stranger", command, "error bad_line\n")
    expect is_last_reply("candidate", command, "")
    expect settled_report()[1..] == [`rule {"endpoint":"e","field":"$.b","how":"ignore","used":0}`]
  })
}
