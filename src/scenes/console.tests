// The lines of a console that's signed in.
import keys
import server/scenarios { write_bytes }
import /src/desk { Part, reports_of }
import /src/scene { ask, send_all, token, with_server }

with scenarios
with keys.Keys, keys.KeyChecks = scene.fake_keys()

test "the row of a window with no title doesn't end with a blank" {
  with_server(() => {
    send_all("laptop", reports_of("2026-03-02", [Part { from: "09:00", to: "09:10", window: "" }]))

    expect ask("TIMELINE 2026-03-02").lines()[2]
      == "2026-03-02 09:00:00  0:10:00   unknown  unsorted  laptop  window"
    expect ask("UNSORTED 2026-03-02") == "OK 1\n0:10:00"
  })
}

test "a line that's too long is told so, and ends its connection" {
  with_server(() => {
    reply = write_bytes("her", "AUTH {token}\nSHARED {"x".repeat(2_048)}\n", 1s)
    expect reply.bytes() == "OK\nERR line that line is too long\n" and reply.is_closed()
  })
}

test "a line that isn't UTF-8 is no command, and the connection goes on" {
  with_server(() => {
    latin_1: List<u8> = [0xE9]
    expect write_bytes("her", "AUTH {token}\n", 1s).bytes() == "OK\n"
    expect write_bytes("her", concat(["RULE acme caf", latin_1, "\n"]), 1s).bytes()
      == "ERR unknown there's no such command; try HELP\n"
    expect write_bytes("her", "RULES\n", 1s).bytes() == "OK 0\n"
  })
}
