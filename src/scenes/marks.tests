// What a private mark keeps off the disk and out of the log, and what it erases.
import json
import keys
import tasks
import server/scenarios {
  checkpoint, count_files_containing, count_writes_containing, power_loss, set_disk_fault, start,
  wait,
}
import /src/desk { reports_of_doctors }
import /src/reports { Label, Report }
import /src/scene {
  ask, channel, report_results, send_all, send_batch, send_datagram, typing, with_server,
}
import /src/times { at }
import /src/wire { Batch, Receipt }

with scenarios
with keys.Keys, keys.KeyChecks = scene.fake_keys()

test "a private label never reaches the disk or the log, and nor does its mark" {
  with_server(() => {
    since = checkpoint()
    expect ask("PRIVATE health oncology") == "OK #1 erased 0"
    power_loss()
    start([])
    report = Report { at: at("09:00:00"), window: "Oncology results", call: "Your oncology nurse" }
    expect send_batch("laptop", [report, typing("09:01:00")]) is not none
    expect ask("TOTALS yesterday").contains("0:01:00   health")

    expect count_writes_containing("notes") > 0  // A label that's stored would be seen.
    for text in ["ncology", "results", "nurse"] {
      expect count_writes_containing(text) == 0 and not since.was_logged(text)
    }
  })
}

test "no reply, refusal or line of the log depends on what the private text is" {
  with_server(() => {
    (secret, since) = (each("oncology", "divorce lawyer"), checkpoint())
    expect ask("PRIVATE health {secret}") == "OK #1 erased 0"

    report = Report { ..typing("09:00:00"), window: Label("{secret} results") }
    expect send_batch("laptop", [report, Report { ..report, at: Clock.now() + 1h }])
      == Receipt { id: 7, early: 1 }
    malformed = json.encode(Batch { id: 1, reports: [report] }).replace("true", `"` + secret + `"`)
    expect send_datagram("laptop", channel("laptop").seal(:batch, malformed)).is_empty()

    expect ask("RULE health my {secret}")
      == "ERR clash a rule can't contain a private text; UNDO whichever came first"
    expect ask(secret) == "ERR unknown there's no such command; try HELP"
    expect ask("RULES") == "OK 1\n#1  PRIVATE  health  (private)"

    expect since.log_lines() == [`"laptop" sent a malformed batch`]
    expect count_writes_containing(secret) == 0
  })
}

test "a mark that lacks its project gets advice, and leaves no trace" {
  with_server(() => {
    since = checkpoint()
    reply = ask(each(`PRIVATE "Dr Lee"`, "PRIVATE “my health” oncology"))
    expect reply.starts_with("ERR name the project comes first, as one word without quotes")
    for text in [`"dr`, "Lee", "“my", "oncology"] {
      expect not reply.contains(text) and not since.was_logged(text)
      expect count_writes_containing(text) == 0
    }
  })
}

test "a mark erases the labels and undone rules that came before it, and keeps their time" {
  with_server(() => {
    report_results()
    expect ask("RULE health oncology results") == "OK #1" and ask("UNDO 1") == "OK"
    expect count_files_containing("ncology") > 0

    expect ask("PRIVATE health oncology") == "OK #2 erased 1"
    expect count_files_containing("ncology") == 0 and count_files_containing("results") == 0
    expect ask("TOTALS yesterday").contains("0:01:00   health")
  })
}

test "a mark erases every one of more labels than two changes go through" {
  set_time_limit(120s)
  with_server(() => {
    visits = List.filled_by(10_001, i => Report {
      at: at("09:00:00") + 1s * i,
      window: Label("clinic {i}"),
      pulse: true,
    })

    send_all("laptop", visits)

    expect ask("PRIVATE health clinic") == "OK #1 erased 10001"
    expect count_files_containing("clinic") == 0
    expect ask("TOTALS yesterday") == "OK 2\n21:12:20  unknown\n2:47:40   health"
  })
}

test "an erasing that the disk cuts short is finished later, with no restart" {
  with_server(() => {
    report_results()
    since = checkpoint()
    set_disk_fault(:error_after(1))
    expect ask("PRIVATE health oncology")
      == "ERR down the store failed, and a change may or may not have been saved"
    wait(2m)
    expect since.was_logged("can't erase") and not since.was_logged("ncology")
    expect count_files_containing("ncology") > 0

    set_disk_fault(:ok)
    wait(2m)
    expect count_files_containing("ncology") == 0
  })
}

test "whatever fails, a mark that was saved gets its labels erased" {
  with_server(() => {
    report_results()
    reply = simulate(() => ask("PRIVATE health oncology"))
    if reply.starts_with("OK #1") {
      expect "OK #1 erased 1\nOK\n".starts_with(reply)  // A fault may cut the reply short.
      expect count_files_containing("ncology") == 0
    }

    wait(2m)
    is_marked = ask("RULES").contains("PRIVATE")
    expect is_marked == (count_files_containing("ncology") == 0)
  })
}

test "a label that arrives while it's being marked isn't left on the disk" {
  with_server(() => {
    (reply, _) =
      simulate(only: [], () => tasks.all(() => ask("PRIVATE health oncology"), report_results))
    was_stored = count_writes_containing("ncology") > 0
    expect reply == "OK #1 erased {if was_stored { 1 } else { 0 }}"
    expect count_files_containing("ncology") == 0
  })
}

test "marks that are made at once each count their own labels, whichever task erases them" {
  with_server(() => {
    visits = ["Clinic", "Clinic hours", "Clinic bill", "Gas bill"]
    batch = List.filled_by(visits.size, i => Report {
      at: at("09:00:00") + 1s * i,
      window: Label(visits[i]),
    })

    expect send_batch("laptop", batch) is not none
    replies = simulate(
      only: [],
      () => tasks.all(
        () => ask("PRIVATE health clinic", "one"),
        () => ask("PRIVATE money bill", "other"),
      ),
    )

    // The label that both cover is the older's.
    expect replies == ("OK #1 erased 3", "OK #2 erased 1")
      or replies == ("OK #2 erased 2", "OK #1 erased 2")
  })
}

test "a mark says how many labels it erased, whatever their punctuation" {
  with_server(() => {
    are_marks_first = each(false, true)
    if not are_marks_first { send_all("laptop", reports_of_doctors()) }
    for i, (text, count) in [("O'Brien", 2), (`"Dr Lee"`, 1), ("Smith-Jones", 1), ("nobody", 0)] {
      erased = if are_marks_first { 0 } else { count }
      expect ask("PRIVATE health {text}") == "OK #{i + 1} erased {erased}"
    }

    if are_marks_first { send_all("laptop", reports_of_doctors()) }
    expect ask("TOTALS 2026-03-02") == "OK 3\n23:09:00  unknown\n0:50:00   health\n0:01:00   away"
    expect ask("UNSORTED 2026-03-02") == "OK 1\n0:10:00  OBrien Motors"
    for text in ["biopsy", "scan", "bloods"] { expect count_files_containing(text) == 0 }
    expect ask("RULE acme O’Brien").starts_with("ERR clash")
  })
}
