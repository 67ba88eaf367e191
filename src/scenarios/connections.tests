// Signing in, timeouts, and the limit on a club's connections.
import net
import tasks
import server/scenarios { checkpoint, send_sigterm, wait, write_bytes }
import /src/main
import ./harness {
  edition, hash, join_as_bay, reconnect, send, send_last, sign_in, token_of, with_server,
}

with scenarios

test "nothing is allowed without the right token" {
  with_server(() => {
    expect send_last("a", "PUT 1\nx") == "ERR bad"
    expect send_last("b", "OPERATOR guess\nPUT 1\nx") == "ERR denied"
    expect send_last("c", "OPERATOR {"x".repeat(2_000)}") == "ERR bad"
  })
}

test "an Internet address is told to try later after 30 wrong tokens, but a right one still works" {
  with_server(() => {
    // A scene's addresses are private, which aren't limited. Each connection asks three times.
    for _ in 0..3 * 32 {
      Net.peer_key.answer_next(net.PeerKey { network: 1, subnet: 1, is_public: true })
    }

    replies = tasks.map_index(31, i => send_last("guess-{i}", "CLUB guess"))
    expect replies.sorted() == List<Text>.filled(30, "ERR denied") + ["ERR later"]
    reconnect("bay")
  })
}

test "a club can't act as the operator" {
  with_server(() => {
    expect send_last("a", "OPERATOR {token_of("bay")}") == "ERR denied"
    expect send_last("b", "CLUB {token_of("operator")}") == "ERR denied"
    expect send_last(
      "bay",
      each(
        "PUT 1\nx",
        "PUBLISH {edition(0)} {hash('a')}",
        "WITHDRAW {edition(0)}",
        "EDITIONS",
        "WHY reef",
        "ASSIGN bay main",
        "REGIONS",
      ),
    ) == "ERR bad"
  })
}

test "a club that's silent for an hour keeps its connection" {
  with_server(() => {
    wait(1h, jumps: 10)
    expect send("bay", "MANIFEST {edition(0)}") == "ERR missing"
  })
}

test "a caller has a minute to sign in, and may then be silent for two hours" {
  with_server(() => {
    expect not write_bytes("stranger", "", 55s).is_closed()
    expect write_bytes("stranger", "", 10s).is_closed()

    reconnect("bay")
    wait(119m, jumps: 10)
    expect not write_bytes("bay", "", 1s).is_closed()
    expect write_bytes("bay", "", 2m).is_closed()
  })
}

test "a caller can't stretch its minute to sign in by sending a byte now and then" {
  with_server(() => {
    gap = each(1, 11, 55)
    for _ in 0..55 / gap {
      expect not write_bytes("stranger", "C", Duration.from_seconds(gap)).is_closed()
    }

    expect write_bytes("stranger", "C", 10s).is_closed()
  })
}

fn is_served(connection: Str) -> Bool { send(connection, "MANIFEST {edition(0)}") == "ERR missing" }

test "a club can use 16 connections at once, and a further one ends just its oldest" {
  with_server(() => {
    others = join_as_bay(15)
    expect is_served("bay") and others.all(name => is_served(name))

    sign_in("bay", connection: "bay-again")
    expect write_bytes("bay", "", 1s).is_closed()
    expect (others + ["bay-again", "reef"]).all(name => is_served(name))
  })
}

test "a club's closed connections don't count against it" {
  with_server(() => {
    for _ in 0..3 {
      for name in join_as_bay(15) { scenarios.close(name) }
      wait(1s)
    }

    expect is_served("bay")
  })
}

test "a line that isn't UTF-8 ends the connection" {
  with_server(() => {
    reply = write_bytes(each("stranger", "bay", "operator"), [0xff, '\n'], 10s)
    expect reply.bytes() == "ERR bad\n".bytes and reply.is_closed()
  })
}

test "an operator may send a long line with any command, and a club may not" {
  with_server(() => {
    name = "x".repeat(2_000)
    expect send("operator", "WHY {name}") == "ERR missing"
    expect send("operator", "EDITIONS") == "OK 0"
    expect send_last("bay", "MANIFEST {name}") == "ERR bad"
    expect send_last("operator", "WHY {name.repeat(40)}") == "ERR bad"
  })
}

test "the server won't start if a club has an operator's token" {
  settings = ["OPERATORS=operator:{token_of("operator")}", "CLUBS=bay:{token_of("operator")}"]
  scenarios.run(main.main, autostart: false, settings, () => {
    result = scenarios.run_command("--listen 127.0.0.1:8090")
    expect result.exit_code == 2 and result.stderr.contains("a club has an operator's token")
  })
}

test "a shutdown doesn't wait for an idle caller" {
  with_server(() => {
    since = checkpoint()
    send_sigterm()
    expect since.exit_codes() == [0]
    expect checkpoint().at - since.at < 1000
  })
}
