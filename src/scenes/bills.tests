// Bills that are made at once with something else, or while the disk or the power fails.
import keys
import tasks
import server/scenarios { count_files_containing, power_loss, start }
import /src/desk { Part, reports_of }
import /src/scene { ask, report_results, send_all, send_batch, typing, with_server }

with scenarios
with keys.Keys, keys.KeyChecks = scene.fake_keys()

const bill_february = "BILL acme 2027-02-27 2027-02-28"

test "of two consoles that bill the same days at once, one is told that nothing is left" {
  with_server(() => {
    expect ask("PRIVATE acme merger") == "OK #1 erased 0"
    send_all("laptop", reports_of("2026-03-02", [
      Part { from: "09:00", to: "10:00", window: "Merger plan" },
    ]))

    line = "BILL acme 2026-03-01 2026-03-03"
    (one, other) =
      simulate(only: [], () => tasks.all(() => ask(line, "one"), () => ask(line, "other")))
    expect [one, other].sorted() == ["ERR empty no day has unbilled time", "OK #2 billed 1.00"]
  })
}

test "a bill that's made at once with a correction has it just if it has the higher number" {
  with_server(() => {
    expect ask("FIX yesterday 09:00 10:00 acme") == "OK #1"
    replies = simulate(
      only: [],
      () => tasks.all(
        () => ask(bill_february, "one"),
        () => ask("FIX yesterday 10:00 12:00 acme", "other"),
        () => send_batch("laptop", [typing("09:00:00")]) is not none,
      ),
    )

    expect replies == ("OK #2 billed 1.00", "OK #3", true)
      or replies == ("OK #3 billed 3.00", "OK #2", true)
  })
}

test "a bill that's made while the one before is withdrawn is worked out for one order or the other" {
  with_server(() => {
    line = "BILL acme yesterday yesterday"
    expect ask("FIX yesterday 09:00 10:00 acme\n{line}\nFIX yesterday 10:00 12:00 acme")
      == "OK #1\nOK #2 billed 1.00\nOK #3"
    (billed, undone) =
      simulate(only: [], () => tasks.all(() => ask(line, "one"), () => ask("UNDO 2", "other")))
    expect (billed == "OK #4 billed 3.00" and undone == "OK")
      or (billed == "OK #4 billed 2.00" and undone.starts_with("ERR later"))
  })
}

test "whatever fails, a confirmed bill is kept, and sending it again bills nothing twice" {
  with_server(() => {
    expect ask("FIX yesterday 09:00 10:00 acme") == "OK #1"
    reply = simulate(() => ask(bill_february))
    power_loss()
    start([])
    again = ask(bill_february)
    expect again == "ERR empty no day has unbilled time"
      or (again == "OK #2 billed 1.00" and not reply.starts_with("OK #"))
    expect ask("BILLS") == "OK 1\n#2  acme  2027-02-27  2027-02-28  15  1.00"
    expect ask("BILLS 2") == "OK 2\n2027-02-28  new  1:00:00  1.00\ntotal            1:00:00  1.00"
  })
}

test "a bill's reminder survives a power failure, and a later mark erases it from the disk" {
  with_server(() => {
    report_results()
    line = "BILL health yesterday yesterday"
    expect ask("RULE health results\n{line}") == "OK #1\nOK #2 billed 0.00"
    expect ask("FIX yesterday 00:00 24:00 away") == "OK #3"
    power_loss()
    start([])
    expect ask("BILLS 2")
      == "OK 2\n2027-02-28  new  0:01:00  0.00  Oncology results\ntotal            0:01:00  0.00"

    expect ask("PRIVATE health oncology") == "OK #4 erased 1"
    expect count_files_containing("ncology") == 0
    power_loss()
    start([])
    expect ask("BILLS 2")
      == "OK 2\n2027-02-28  new  0:01:00  0.00  (private)\ntotal            0:01:00  0.00"
  })
}

test "a label that's billed while it's being marked is left neither on the bill nor on the disk" {
  with_server(() => {
    report_results()
    expect ask("RULE health results") == "OK #1"
    (billed, _) = simulate(
      only: [],
      () => tasks.all(
        () => ask("BILL health yesterday yesterday", "one"),
        () => ask("PRIVATE health oncology", "other"),
      ),
    )

    expect ask("BILLS {billed.words().list()[1]}").contains("0.00  (private)\n")
    expect count_files_containing("ncology") == 0
  })
}
