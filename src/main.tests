// These run the real main on a simulated network, disk and clock. They're about the whole process,
// and scenes/ has a file for each other subject.
import keys
import runtime
import server/scenarios { checkpoint, send_sigterm }
import ./scene { ask, send_batch, typing, with_server }

with scenarios
with keys.Keys, keys.KeyChecks = scene.fake_keys()

// This is fuller than reports can now make it.
test "with no memory to save it, a report waits, and a command is refused and changes nothing" {
  with_server(() => {
    expect ask("FIX yesterday 10:00 11:00 book") == "OK #1"
    line = each("FIX today 01:00 02:00 book", "BILL book yesterday yesterday", "PRIVATE a secret")
    runtime.simulate_memory_shortage(true)
    expect send_batch("laptop", [typing("09:00:00")]) is none
    expect ask(line).starts_with("ERR memory there isn't enough memory")

    runtime.simulate_memory_shortage(false)
    expect send_batch("laptop", [typing("09:00:00")]) is not none
    expect ask(line).starts_with("OK #2")
  })
}

test "SIGTERM ends the server cleanly" {
  with_server(() => {
    since = checkpoint()
    send_sigterm()
    expect since.exit_codes() == [0]
  })
}
