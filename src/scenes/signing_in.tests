// Who gets past the console's first line.
import keys
import shlex
import server/scenarios { HostProcess, close, start_command, write_bytes }
import /src/generated { Repeats }
import /src/main
import /src/scene { ask, with_server }

with scenarios
with keys.Keys, keys.KeyChecks = scene.fake_keys()

const wrong_token = "ERR auth begin with AUTH and your token\n"

type TokenPart = text(Text) | blank | tab | padding(Repeats) | like_http | replacement

fn token_of(parts: [TokenPart]) -> Text {
  pieces: List<Text> = parts.map(part => match part {
    :text(text) => text.replace("\0", "")  // No variable can hold one.
    :blank => " "
    :tab => "\t"
    :padding(size) => "x".repeat(size)
    :like_http => "/ HTTP/1.1"
    :replacement => "\u{FFFD}"
  })

  pieces.join("")
}

fn start_with_token(token: Str) -> HostProcess {
  serve = "serve --listen 127.0.0.1:8091 --console 8090"
  server = start_command("CONSOLE_TOKEN={shlex.quote(token)} {serve}")
  _ = server.wait_for_exit(1s)
  server
}

fn reply_to_first(line: [u8]) -> Text {
  reply = write_bytes("first", concat([line, "\n"]), 1s).bytes().utf8_lossy()
  close("first")
  reply
}

test "the console hangs up on anyone who doesn't begin with her token" {
  with_server(() => {
    first = each("AUTH wrong", "AUTH", "HELP", "", "GET / HTTP/1.1")
    reply = write_bytes("stranger", "{first}\nHELP\n", 1s)
    expect reply.bytes() == wrong_token
    expect reply.is_closed()
  })
}

test "a wrong token reads and changes nothing, though it's nearly hers and she's signed in" {
  with_server(() => {
    expect write_bytes("her", "AUTH {scene.token}\n", 1s).bytes() == "OK\n"
    for index, line in [
      "AUTH {scene.token.first_bytes(scene.token.size - 1)}",
      "AUTH {scene.token}0",
      "AUTH {scene.token.upper_ascii()}",
      "AUTH laptop-key-0123456789abcdef",
      "AUTH owner",
      "TOTALS {scene.token}",
      "FIX yesterday 09:00 10:00 book",
    ] {
      reply = write_bytes("stranger {index}", "{line}\nFIX yesterday 09:00 10:00 book\n", 1s)
      expect reply.bytes() == wrong_token and reply.is_closed()
    }

    expect ask("FIXES yesterday") == "OK 0"
  })
}

test "a token with blanks signs her in, and they count exactly" {
  scenarios.run(main.main, autostart: false, () => {
    _ = start_with_token("correct horse battery staple")
    expect reply_to_first("AUTH correct horse battery staple") == "OK\n"
    expect reply_to_first(" auth \t correct horse battery staple \r") == "OK\n"
    for wrong in ["correct", "correct horse", "correct  horse battery staple"] {
      expect reply_to_first("AUTH {wrong}") == wrong_token
    }

    expect reply_to_first("AUTHcorrect horse battery staple") == wrong_token
  })
}

test "the server starts just if its token fits on a line" {
  scenarios.run(main.main, autostart: false, () => {
    (size, fits) = each((2_000, true), (2_043, true), (2_044, false), (3_000, false))
    token = "x".repeat(size)
    server = start_with_token(token)
    if fits {
      expect reply_to_first("AUTH {token}{each("", "\r")}") == "OK\n"
    } else {
      expect server.wait_for_exit(1s) == 2 and server.stdout().is_empty()
      expect server.stderr().contains("CONSOLE_TOKEN") and not server.stderr().contains("xxx")
    }
  })
}

test "if the server starts, its token signs her in, and nothing near it does" (
  parts: List<TokenPart>,
) {
  token = token_of(parts)
  scenarios.run(main.main, autostart: false, () => {
    server = start_with_token(token)
    if server.stdout().is_empty() {
      expect server.wait_for_exit(1s) == 2 and server.stderr().contains("CONSOLE_TOKEN")
      return
    }

    expect reply_to_first("AUTH {token}") == "OK\n"
    not_utf8: List<u8> = [0xFF]
    for near in [
      copy token.bytes[1..],
      copy token.bytes[..token.size - 1],
      concat([token, " x"]),
      concat([token, "\u{A0}"]),
      token.bytes.replace(" ", "  "),
      token.bytes.replace(" ", "\t"),
      token.bytes.replace("\u{FFFD}", not_utf8),
      token.bytes.upper_ascii(),
    ] {
      expect near == token.bytes or not reply_to_first(concat(["AUTH ", near])).starts_with("OK")
    }
  })
}
