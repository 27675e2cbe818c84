// Starting and stopping. The other tests that run the real main are in scenes/.
import tasks
import server/scenarios { checkpoint, close, send_sigterm, start, wait }
import ./scenes/harness {
  answer, log_in, next_primary, send_and_poll, send_and_wait, token_of, wait_for_text, with_server,
  with_services,
}

with scenarios

fn expect_bad_settings(settings: List<Text>) {
  scenarios.run(main, autostart: false, () => {
    since = checkpoint()
    start(["--listen", "127.0.0.1:8090", "--control", "127.0.0.1:7001"] + settings)
    expect since.exit_codes() == [2]
  })
}

test "it doesn't start with a misspelled role, or with no token for the primary" {
  tokens = each("primary:{token_of("a")},canidate:{token_of("b")}", "candidate:{token_of("a")}")
  expect_bad_settings(["TOKENS={tokens}"])
}

test "it doesn't start with a timeout of 0 s" {
  expect_bad_settings(["--timeout", "0s", "TOKENS=primary:{token_of("primary")}"])
}

test "a shutdown waits for the primary's last answer, and for nobody who is idle" {
  with_server(() => {
    log_in("primary")
    log_in("candidate")
    _ = wait_for_text("idle")
    _ = send_and_wait("a", "write pay 1\n")
    since = checkpoint()
    _ = tasks.all(send_sigterm, () => {
      wait(2s)
      _ = send_and_wait("primary", "answer 1 paid\n")
    })

    expect wait_for_text("a") == "ok paid\n"
    expect since.exit_codes() == [0]
    expect checkpoint().at - since.at < 3000
  })
}

test "a shutdown doesn't keep a client waiting for a primary that can't come" {
  leaves_first = each(true, false)
  with_services(timeout: "30s", resends: true, scenario: () => {
    _ = send_and_poll("a", "read e a\n")
    if leaves_first { close("primary") }
    since = checkpoint()
    _ = tasks.all(send_sigterm, () => {
      wait(1s)
      if not leaves_first { close("primary") }
    })

    expect wait_for_text("a") == "error lost\n"
    expect since.exit_codes() == [0]
    expect checkpoint().at - since.at < 3000
  })
}

test "a shutdown waits for the answer to a carried request that a primary has" {
  with_services(timeout: "30s", resends: true, scenario: () => {
    _ = send_and_poll("a", "read e a\n")
    close("primary")
    expect next_primary("q") == "read 1 e a\n"
    _ = tasks.all(send_sigterm, () => {
      wait(2s)
      answer("q", 1, "1")
    })

    expect wait_for_text("a") == "ok 1\n"
  })
}
