// These tests run the real main on a simulated network, disk and clock.
import json
import keys
import runtime
import shlex
import server/scenarios {
  HostProcess, checkpoint, close, count_files_containing, count_writes_containing, kill, move_clock,
  power_loss, run_command, send_sigterm, set_disk_fault, start, start_command, udp_listen_at, wait,
  write_bytes,
}
import ./desk
import ./generated { Repeats }
import ./reports { Report, ScreenName }
import ./scene { ask, channel, send_batch, send_datagram, with_server }
import ./times { at }
import ./wire { Batch, Receipt }

with scenarios
with Keys, keys.KeyChecks = scene.fake_keys()

fn typing(time: Str) -> Report { Report { at: at(time), window: "notes", pulse: true } }

test "a confirmed batch survives a power failure, and a repeat adds nothing" {
  with_server(() => {
    for _ in 0..2 {
      expect send_batch("laptop", [typing("09:00:00"), typing("09:00:10")])
        == Receipt { id: 7, early: 0 }
    }

    power_loss()
    start([])
    expect ask("SCREENS yesterday") == "OK 1\n0:01:10  laptop"
  })
}

test "a batch that can't be saved gets no receipt" {
  with_server(() => {
    set_disk_fault(:full)
    expect send_batch("laptop", [typing("09:00:00")]) is none
  })
}

// This is fuller than reports can now make it.
test "with no memory to save it, a report waits, and a command is refused and changes nothing" {
  with_server(() => {
    expect ask("FIX yesterday 10:00 11:00 book") == "OK #1"
    line = each("FIX today 01:00 02:00 book", "BILL book yesterday yesterday", "PRIVATE a secret")
    runtime.simulate_memory_shortage(true)
    expect send_batch("laptop", [typing("09:00:00")]) is none
    expect ask(line).starts_with("ERR memory there isn't enough memory")

    runtime.simulate_memory_shortage(false)
    expect send_batch("laptop", [typing("09:00:00")]) is not none
    expect ask(line).starts_with("OK #2")
  })
}

test "a report from the future is left out, and the rest of its batch is kept" {
  with_server(() => {
    early = Report { at: Clock.now() + 2m, window: "notes", pulse: true }
    expect send_batch("laptop", [early, typing("09:00:00")])?.early == 1
    move_clock(1h)
    expect ask("SCREENS yesterday today") == "OK 1\n0:01:00  laptop"
  })
}

test "a helper's clock may be up to a minute ahead" {
  with_server(() => {
    (lead, early) = each((1s, 0), (60s, 0), (60.5s, 1))
    report = Report { at: Clock.now() + lead, window: "notes", pulse: true }
    expect send_batch("laptop", [report]) == Receipt { id: 7, early }
    move_clock(1h)
    expect ask("SCREENS") == if early == 0 { "OK 1\n0:01:00  laptop" } else { "OK 0" }
  })
}

test "no report is too old" {
  with_server(() => {
    report = Report { at: Moment.from_ms(-90_500), window: "notes", pulse: true }
    expect send_batch("laptop", [report]) == Receipt { id: 7, early: 0 }
    expect ask("TIMELINE 1969-12-31").contains("23:58:29  0:01:00   unknown  unsorted  laptop")
  })
}

test "a datagram that isn't a batch under its screen's key is ignored" {
  with_server(() => {
    batch = json.encode(Batch { id: 1, reports: [typing("09:00:00")] })
    sealed = channel("cloud").seal(:batch, batch)
    for datagram in [
      "hello",
      "OD1 laptop {batch}",
      sealed.replace("OD1 cloud", "OD1 laptop"),
      sealed.replace("OD1 cloud", "OD1 tablet"),
      sealed.replace("OD1 cloud", "OD1 weak"),
      sealed.first_bytes(sealed.size - 4),
      channel("cloud").seal(:receipt, batch),
      channel("cloud").seal(:batch, "not JSON"),
    ] {
      expect send_datagram("stranger", datagram).is_empty()
    }

    expect ask("SCREENS yesterday") == "OK 0"
    expect not send_datagram("cloud", sealed).is_empty()
  })
}

test "a datagram can't be passed off as another screen's, even one with the same key" {
  with_server(() => {
    sealed =
      channel("twin").seal(:batch, json.encode(Batch { id: 1, reports: [typing("09:00:00")] }))
    expect send_datagram("stranger", sealed.replace("OD1 twin", "OD1 laptop")).is_empty()
    expect not send_datagram("twin", sealed).is_empty()
  })
}

test "the server takes the largest datagram that an earlier `send` made" {
  with_server(() => {
    label = reports.Label(`"`.repeat(1_000))
    report = Report { ..typing("09:00:00"), window: label, call: label }
    expect send_batch(scene.longest_name, [report]) == Receipt { id: 7, early: 0 }
    expect ask("UNSORTED yesterday") == "OK 1\n0:01:00  {label}"
  })
}

test "SIGTERM ends the server cleanly" {
  with_server(() => {
    since = checkpoint()
    send_sigterm()
    expect since.exit_codes() == [0]
  })
}

test "two screens that both claim the morning share it" {
  with_server(() => {
    _ = send_batch("desktop", [typing("09:00:20")])
    _ = send_batch("laptop", [typing("09:00:00"), Report { at: at("09:00:30"), window: "notes" }])
    expect ask("SCREENS yesterday") == "OK 2\n0:01:00  desktop\n0:00:20  laptop"
    expect ask("screens") == "OK 0"
  })
}

test "the row of a window with no title doesn't end with a blank" {
  with_server(() => {
    for group in desk.reports_of("2026-03-02", [
      desk.Part { from: "09:00", to: "09:10", window: "" },
    ]).chunks(100) {
      expect send_batch("laptop", copy group) is not none
    }

    expect ask("TIMELINE 2026-03-02").lines()[2]
      == "2026-03-02 09:00:00  0:10:00   unknown  unsorted  laptop  window"
    expect ask("UNSORTED 2026-03-02") == "OK 1\n0:10:00"
  })
}

test "a line that's too long is told so, and ends its connection" {
  with_server(() => {
    reply = write_bytes("her", "AUTH {scene.token}\nSHARED {"x".repeat(2_048)}\n", 1s)
    expect reply.bytes() == "OK\nERR line that line is too long\n" and reply.is_closed()
  })
}

test "a line that isn't UTF-8 is no command, and the connection goes on" {
  with_server(() => {
    latin_1: List<u8> = [0xE9]
    expect write_bytes("her", "AUTH {scene.token}\n", 1s).bytes() == "OK\n"
    expect write_bytes("her", concat(["RULE acme caf", latin_1, "\n"]), 1s).bytes()
      == "ERR unknown there's no such command; try HELP\n"
    expect write_bytes("her", "RULES\n", 1s).bytes() == "OK 0\n"
  })
}

test "the console hangs up on anyone who doesn't begin with her token" {
  with_server(() => {
    first = each("AUTH wrong", "AUTH", "HELP", "", "GET / HTTP/1.1")
    reply = write_bytes("stranger", "{first}\nHELP\n", 1s)
    expect reply.bytes() == "ERR auth begin with AUTH and your token\n"
    expect reply.is_closed()
  })
}

test "a wrong token reads and changes nothing, though it's nearly hers and she's signed in" {
  with_server(() => {
    expect write_bytes("her", "AUTH {scene.token}\n", 1s).bytes() == "OK\n"
    for index, line in [
      "AUTH {scene.token.first_bytes(scene.token.size - 1)}",
      "AUTH {scene.token}0",
      "AUTH {scene.token.upper_ascii()}",
      "AUTH laptop-key-0123456789abcdef",
      "AUTH owner",
      "TOTALS {scene.token}",
      "FIX yesterday 09:00 10:00 book",
    ] {
      reply = write_bytes("stranger {index}", "{line}\nFIX yesterday 09:00 10:00 book\n", 1s)
      expect reply.bytes() == "ERR auth begin with AUTH and your token\n" and reply.is_closed()
    }

    expect ask("FIXES yesterday") == "OK 0"
  })
}

test "a correction stands, though it's made while two helpers are reporting that time" {
  with_server(() => {
    simulate(only: [], () => {
      _ = tasks.all(
        () => ask("FIX yesterday 09:00 09:05 book"),
        () => send_batch("laptop", [typing("09:00:00"), typing("09:05:00")]),
        () => send_batch("desktop", [typing("09:01:00"), typing("09:05:30")]),
      )
    })

    expect ask("RULE diary notes") == "OK #2"
    expect ask("TOTALS yesterday") == "OK 3\n23:53:30  unknown\n0:05:00   book\n0:01:30   diary"
  })
}

test "whatever fails, a confirmed batch and a confirmed correction are kept" {
  with_server(() => {
    (receipt, reply) = simulate(() => {
      (send_batch("laptop", [typing("09:00:00")]), ask("FIX yesterday 10:00 11:00 book"))
    })

    screens = ask("SCREENS yesterday")
    expect screens == "OK 1\n0:01:00  laptop" or (screens == "OK 0" and receipt is none)
    totals = ask("TOTALS yesterday")
    expect totals == "OK 2\n23:00:00  unknown\n1:00:00   book"
      or (totals == "OK 1\n24:00:00  unknown" and not reply.starts_with("OK #1"))
  })
}

test "a private label never reaches the disk or the log, and nor does its mark" {
  with_server(() => {
    since = checkpoint()
    expect ask("PRIVATE health oncology") == "OK #1 erased 0"
    power_loss()
    start([])
    report = Report { at: at("09:00:00"), window: "Oncology results", call: "Your oncology nurse" }
    expect send_batch("laptop", [report, typing("09:01:00")]) is not none
    expect ask("TOTALS yesterday").contains("0:01:00   health")

    expect count_writes_containing("notes") > 0  // A label that's stored would be seen.
    for text in ["ncology", "results", "nurse"] {
      expect count_writes_containing(text) == 0 and not since.was_logged(text)
    }
  })
}

test "no reply, refusal or line of the log depends on what the private text is" {
  with_server(() => {
    (secret, since) = (each("oncology", "divorce lawyer"), checkpoint())
    expect ask("PRIVATE health {secret}") == "OK #1 erased 0"

    report = Report { ..typing("09:00:00"), window: reports.Label("{secret} results") }
    expect send_batch("laptop", [report, Report { ..report, at: Clock.now() + 1h }])
      == Receipt { id: 7, early: 1 }
    malformed = json.encode(Batch { id: 1, reports: [report] }).replace("true", `"` + secret + `"`)
    expect send_datagram("laptop", channel("laptop").seal(:batch, malformed)).is_empty()

    expect ask("RULE health my {secret}")
      == "ERR clash a rule can't contain a private text; UNDO whichever came first"
    expect ask(secret) == "ERR unknown there's no such command; try HELP"
    expect ask("RULES") == "OK 1\n#1  PRIVATE  health  (private)"

    expect since.log_lines() == [`"laptop" sent a malformed batch`]
    expect count_writes_containing(secret) == 0
  })
}

test "a mark that lacks its project gets advice, and leaves no trace" {
  with_server(() => {
    since = checkpoint()
    reply = ask(each(`PRIVATE "Dr Lee"`, "PRIVATE “my health” oncology"))
    expect reply.starts_with("ERR name the project comes first, as one word without quotes")
    for text in [`"dr`, "Lee", "“my", "oncology"] {
      expect not reply.contains(text) and not since.was_logged(text)
      expect count_writes_containing(text) == 0
    }
  })
}

fn report_results() {
  report = Report { at: at("09:00:00"), window: "Oncology results", pulse: true }
  expect send_batch("laptop", [report]) is not none
}

test "a mark erases the labels and undone rules that came before it, and keeps their time" {
  with_server(() => {
    report_results()
    expect ask("RULE health oncology results") == "OK #1" and ask("UNDO 1") == "OK"
    expect count_files_containing("ncology") > 0

    expect ask("PRIVATE health oncology") == "OK #2 erased 1"
    expect count_files_containing("ncology") == 0 and count_files_containing("results") == 0
    expect ask("TOTALS yesterday").contains("0:01:00   health")
  })
}

test "a mark erases every one of more labels than two changes go through" {
  set_time_limit(120s)
  with_server(() => {
    visits = List.filled_by(10_001, i => Report {
      at: at("09:00:00") + 1s * i,
      window: reports.Label("clinic {i}"),
      pulse: true,
    })

    for group in visits.chunks(100) { expect send_batch("laptop", copy group) is not none }

    expect ask("PRIVATE health clinic") == "OK #1 erased 10001"
    expect count_files_containing("clinic") == 0
    expect ask("TOTALS yesterday") == "OK 2\n21:12:20  unknown\n2:47:40   health"
  })
}

test "an erasing that the disk cuts short is finished later, with no restart" {
  with_server(() => {
    report_results()
    since = checkpoint()
    set_disk_fault(:error_after(1))
    expect ask("PRIVATE health oncology")
      == "ERR down the store failed, and a change may or may not have been saved"
    wait(2m)
    expect since.was_logged("can't erase") and not since.was_logged("ncology")
    expect count_files_containing("ncology") > 0

    set_disk_fault(:ok)
    wait(2m)
    expect count_files_containing("ncology") == 0
  })
}

test "whatever fails, a mark that was saved gets its labels erased" {
  with_server(() => {
    report_results()
    reply = simulate(() => ask("PRIVATE health oncology"))
    if reply.starts_with("OK #1") {
      expect "OK #1 erased 1\nOK\n".starts_with(reply)  // A fault may cut the reply short.
      expect count_files_containing("ncology") == 0
    }

    wait(2m)
    is_marked = ask("RULES").contains("PRIVATE")
    expect is_marked == (count_files_containing("ncology") == 0)
  })
}

test "a label that arrives while it's being marked isn't left on the disk" {
  with_server(() => {
    (reply, _) =
      simulate(only: [], () => tasks.all(() => ask("PRIVATE health oncology"), report_results))
    was_stored = count_writes_containing("ncology") > 0
    expect reply == "OK #1 erased {if was_stored { 1 } else { 0 }}"
    expect count_files_containing("ncology") == 0
  })
}

test "marks that are made at once each count their own labels, whichever task erases them" {
  with_server(() => {
    visits = ["Clinic", "Clinic hours", "Clinic bill", "Gas bill"]
    batch = List.filled_by(visits.size, i => Report {
      at: at("09:00:00") + 1s * i,
      window: reports.Label(visits[i]),
    })

    expect send_batch("laptop", batch) is not none
    replies = simulate(
      only: [],
      () => tasks.all(
        () => ask("PRIVATE health clinic", "one"),
        () => ask("PRIVATE money bill", "other"),
      ),
    )

    // The label that both cover is the older's.
    expect replies == ("OK #1 erased 3", "OK #2 erased 1")
      or replies == ("OK #2 erased 2", "OK #1 erased 2")
  })
}

fn report_doctors() {
  for group in desk.reports_of_doctors().chunks(100) {
    expect send_batch("laptop", copy group) is not none
  }
}

test "a mark says how many labels it erased, whatever their punctuation" {
  with_server(() => {
    are_marks_first = each(false, true)
    if not are_marks_first { report_doctors() }
    for i, (text, count) in [("O'Brien", 2), (`"Dr Lee"`, 1), ("Smith-Jones", 1), ("nobody", 0)] {
      erased = if are_marks_first { 0 } else { count }
      expect ask("PRIVATE health {text}") == "OK #{i + 1} erased {erased}"
    }

    if are_marks_first { report_doctors() }
    expect ask("TOTALS 2026-03-02") == "OK 3\n23:09:00  unknown\n0:50:00   health\n0:01:00   away"
    expect ask("UNSORTED 2026-03-02") == "OK 1\n0:10:00  OBrien Motors"
    for text in ["biopsy", "scan", "bloods"] { expect count_files_containing(text) == 0 }
    expect ask("RULE acme O’Brien").starts_with("ERR clash")
  })
}

const send_laptop = "send --to 127.0.0.1:8091 --screen laptop"

// A report every 30 seconds, which takes several batches.
fn quarter_hour_of_lines() -> Text {
  List
    .filled_by(30, i => json.encode(Report { ..typing("09:00:00"), at: at("09:00:00") + 30s * i }))
    .join("\n")
}

test "a helper goes on sending until the server has saved its backlog" {
  with_server(() => {
    set_disk_fault(:full)
    helper = start_command(send_laptop, piped_input: quarter_hour_of_lines().bytes)
    helper.close_input()
    expect helper.wait_for_exit(1m) is none

    set_disk_fault(:ok)
    expect helper.wait_for_exit(1m) == 0
    expect ask("SCREENS yesterday") == "OK 1\n0:15:30  laptop"
  })
}

test "whatever fails, a helper that says it's done has had every report saved" {
  with_server(() => {
    lines = "{json.encode(typing("09:00:00"))}\n \n{json.encode(typing("09:00:30"))}\n"
    helper = simulate(() => {
      started = start_command(send_laptop, piped_input: lines.bytes)
      started.close_input()
      _ = started.wait_for_exit(10s)
      started
    })

    // A fault may break its input before it has read its lines, or kill it along with the server.
    // It then has to be given them again.
    code = helper.wait_for_exit(2m) else panic("it's still sending")
    has_said_why = helper.stderr().contains("standard input")
    expect code == 0 or code > 128 or (code == 1 and has_said_why)
    if code != 0 { expect run_command(send_laptop, lines).exit_code == 0 }
    power_loss()
    start([])
    expect ask("SCREENS yesterday") == "OK 1\n0:01:30  laptop"
  })
}

test "a helper says what it couldn't send, and sends the rest" {
  with_server(() => {
    bad_line = each("oops", `{"at":"2030-01-01T00:00:00Z"}`)
    result = run_command(send_laptop, "{bad_line}\n{json.encode(typing("09:00:00"))}\n")
    expect result.exit_code == 1
    expect ask("SCREENS yesterday") == "OK 1\n0:01:00  laptop"

    expect run_command("send --to 127.0.0.1:8091 --screen {each("weak", "tablet")}").exit_code == 2
  })
}

test "a title with half an emoji makes its line no report, and the first of two at one time stays" {
  with_server(() => {
    lines = [
      `{"at":"2026-03-02T09:00:00Z","window":"notes","pulse":true}`,
      `{"at":"2026-03-02T09:00:00Z","window":"mail"}`,
      `{"at":"2026-03-02T09:00:30Z","window":"\ud83d"}`,
    ]
    result = run_command(send_laptop, "{lines.join("\n")}\n")
    expect result.exit_code == 1 and result.stderr.contains("line 3 isn't a report")
    expect ask("UNSORTED 2026-03-02") == "OK 1\n0:01:00  notes"
  })
}

test "a line with a blank call is sent, and its window and pulse count" {
  with_server(() => {
    line =
      json.encode(Report { ..typing("09:00:00"), call: reports.Label(each("", " ", "\u{200B}")) })
    expect run_command(send_laptop, "{line}\n").exit_code == 0
    expect ask("UNSORTED yesterday") == "OK 1\n0:01:00  notes"
  })
}

test "a blank call is no call, though it's too long for a label" {
  with_server(() => {
    line = json.encode(Report { ..typing("09:00:00"), call: "CALL" })
    expect run_command(send_laptop, line.replace("CALL", "\u{3164}".repeat(334))).exit_code == 0
    expect ask("UNSORTED yesterday") == "OK 1\n0:01:00  notes"
  })
}

test "a private label that a script wrote in another encoding isn't stored" {
  with_server(() => {
    expect ask("PRIVATE health Dr Müller") == "OK #1 erased 0"
    latin_1: List<u8> = [0xFC]
    line = json.encode(Report { ..typing("09:00:00"), window: "Dr Müller: biopsy results" })
    expect run_command(send_laptop, line.bytes.replace("ü", latin_1)).exit_code == 0
    expect count_writes_containing("biopsy") == 0
    expect ask("UNSORTED yesterday") == "OK 1\n0:01:00  (not UTF-8)"
  })
}

fn batch_in(datagram: [u8]) -> Batch {
  (screen, sealed) = wire.split(datagram) else panic("the helper sent nothing")
  json.decode<Batch>(channel(screen).unseal(:batch, sealed) else panic("it isn't a batch"))
}

// Plays the server to a helper. Returns the next batch that it sends.
fn next_batch() -> Batch { batch_in(write_bytes("server", "", 1m).bytes()) }

fn receipt_for(id: Int) -> Text { json.encode(Receipt { id, early: 0 }) }

fn reply_to_helper(datagram: Str) { _ = write_bytes("server", datagram, 0s) }

fn start_helper(lines: Str) -> HostProcess {
  helper = start_command("send --to 127.0.0.1:8092 --screen laptop", piped_input: lines.bytes)
  helper.close_input()
  helper
}

test "a helper takes nothing for a receipt but its server's, for the batch that it's sending" {
  with_server(() => {
    udp_listen_at("server", 8092)
    helper = start_helper(json.encode(typing("09:00:00")))
    batch = next_batch()
    for forgery in [
      channel("laptop").seal(:receipt, receipt_for(batch.id + 1)),
      channel("laptop").seal(:receipt, receipt_for(batch.id - 1)),
      channel("laptop").seal(:batch, receipt_for(batch.id)),
      channel("desktop").seal(:receipt, receipt_for(batch.id)),
      "OD1 laptop {receipt_for(batch.id)}",
    ] {
      reply_to_helper(forgery)
      expect next_batch() == batch
    }

    reply_to_helper(channel("laptop").seal(:receipt, receipt_for(batch.id)))
    expect helper.wait_for_exit(1s) == 0
  })
}

test "a receipt that's played back confirms no later batch, even of a helper that has restarted" {
  with_server(() => {
    udp_listen_at("server", 8092)
    var overheard = List<Text>()
    for _ in 0..2 {
      helper = start_helper(quarter_hour_of_lines())
      var confirmed = List<Report>()
      while confirmed.size < 30 {
        batch = next_batch()
        for receipt in overheard {
          reply_to_helper(receipt)
          expect next_batch() == batch
        }

        overheard.push(channel("laptop").seal(:receipt, receipt_for(batch.id)))
        confirmed.extend(batch.reports)
        reply_to_helper(overheard[overheard.size - 1])
      }

      expect helper.wait_for_exit(1s) == 0
      expect confirmed.map(report => json.encode(report)).join("\n") == quarter_hour_of_lines()
    }
  })
}

test "a helper that's stopped with a backlog doesn't say that it succeeded" {
  with_server(() => {
    udp_listen_at("server", 8092)
    helper = start_helper(quarter_hour_of_lines())
    reply_to_helper(channel("laptop").seal(:receipt, receipt_for(next_batch().id)))
    helper.signal(:term)
    expect helper.wait_for_exit(10s) is some(code) and code != 0
  })
}

test "a helper outlasts days with no server, and then soon sends its backlog" {
  with_server(() => {
    helper = start_helper(json.encode(typing("09:00:00")))
    wait(72h)
    udp_listen_at("server", 8092)
    batch = next_batch()
    expect batch.reports == [typing("09:00:00")]
    reply_to_helper(channel("laptop").seal(:receipt, receipt_for(batch.id)))
    expect helper.wait_for_exit(1s) == 0
  })
}

const bill_february = "BILL acme 2027-02-27 2027-02-28"

test "of two consoles that bill the same days at once, one is told that nothing is left" {
  with_server(() => {
    expect ask("PRIVATE acme merger") == "OK #1 erased 0"
    for group in desk.reports_of("2026-03-02", [
      desk.Part { from: "09:00", to: "10:00", window: "Merger plan" },
    ]).chunks(100) {
      expect send_batch("laptop", copy group) is not none
    }

    line = "BILL acme 2026-03-01 2026-03-03"
    (one, other) =
      simulate(only: [], () => tasks.all(() => ask(line, "one"), () => ask(line, "other")))
    expect [one, other].sorted() == ["ERR empty no day has unbilled time", "OK #2 billed 1.00"]
  })
}

test "a bill that's made at once with a correction has it just if it has the higher number" {
  with_server(() => {
    expect ask("FIX yesterday 09:00 10:00 acme") == "OK #1"
    replies = simulate(
      only: [],
      () => tasks.all(
        () => ask(bill_february, "one"),
        () => ask("FIX yesterday 10:00 12:00 acme", "other"),
        () => send_batch("laptop", [typing("09:00:00")]) is not none,
      ),
    )

    expect replies == ("OK #2 billed 1.00", "OK #3", true)
      or replies == ("OK #3 billed 3.00", "OK #2", true)
  })
}

test "a bill that's made while the one before is withdrawn is worked out for one order or the other" {
  with_server(() => {
    line = "BILL acme yesterday yesterday"
    expect ask("FIX yesterday 09:00 10:00 acme\n{line}\nFIX yesterday 10:00 12:00 acme")
      == "OK #1\nOK #2 billed 1.00\nOK #3"
    (billed, undone) =
      simulate(only: [], () => tasks.all(() => ask(line, "one"), () => ask("UNDO 2", "other")))
    expect (billed == "OK #4 billed 3.00" and undone == "OK")
      or (billed == "OK #4 billed 2.00" and undone.starts_with("ERR later"))
  })
}

test "whatever fails, a confirmed bill is kept, and sending it again bills nothing twice" {
  with_server(() => {
    expect ask("FIX yesterday 09:00 10:00 acme") == "OK #1"
    reply = simulate(() => ask(bill_february))
    power_loss()
    start([])
    again = ask(bill_february)
    expect again == "ERR empty no day has unbilled time"
      or (again == "OK #2 billed 1.00" and not reply.starts_with("OK #"))
    expect ask("BILLS") == "OK 1\n#2  acme  2027-02-27  2027-02-28  15  1.00"
    expect ask("BILLS 2") == "OK 2\n2027-02-28  new  1:00:00  1.00\ntotal            1:00:00  1.00"
  })
}

test "a bill's reminder survives a power failure, and a later mark erases it from the disk" {
  with_server(() => {
    report_results()
    line = "BILL health yesterday yesterday"
    expect ask("RULE health results\n{line}") == "OK #1\nOK #2 billed 0.00"
    expect ask("FIX yesterday 00:00 24:00 away") == "OK #3"
    power_loss()
    start([])
    expect ask("BILLS 2")
      == "OK 2\n2027-02-28  new  0:01:00  0.00  Oncology results\ntotal            0:01:00  0.00"

    expect ask("PRIVATE health oncology") == "OK #4 erased 1"
    expect count_files_containing("ncology") == 0
    power_loss()
    start([])
    expect ask("BILLS 2")
      == "OK 2\n2027-02-28  new  0:01:00  0.00  (private)\ntotal            0:01:00  0.00"
  })
}

test "a label that's billed while it's being marked is left neither on the bill nor on the disk" {
  with_server(() => {
    report_results()
    expect ask("RULE health results") == "OK #1"
    (billed, _) = simulate(
      only: [],
      () => tasks.all(
        () => ask("BILL health yesterday yesterday", "one"),
        () => ask("PRIVATE health oncology", "other"),
      ),
    )

    expect ask("BILLS {billed.words().list()[1]}").contains("0.00  (private)\n")
    expect count_files_containing("ncology") == 0
  })
}

data Title { text: Text, filler: Char, repeats: Repeats }
data Look { window: Title?, call: Title?, pulse: Bool }

fn line_for(look: Look, moment: Moment) -> Text {
  var line = json.object().put("at", "{moment}").put("pulse", look.pulse)
  for (field, drawn) in [("window", look.window), ("call", look.call)] {
    if drawn is some(title) {
      line = line.put(field, title.text + "{title.filler}".repeat(title.repeats))
    }
  }

  line.finish()
}

test "whatever the labels, every report arrives in datagrams of at most 1,200 bytes" (
  looks: List<Look>,
) {
  screen = ScreenName(each("laptop", scene.longest_name))
  with_server(() => {
    udp_listen_at("server", 8092)
    times = List.filled_by(looks.size, i => at("09:00:00") + 1.000001s * i)
    lines = List.filled_by(looks.size, i => line_for(looks[i], times[i])).join("\n")
    helper = start_command("send --to 127.0.0.1:8092 --screen {screen}", piped_input: lines.bytes)
    helper.close_input()

    var arrived = List<Report>()
    while arrived.size < looks.size {
      datagram = write_bytes("server", "", 1m).bytes()
      receipt = send_datagram(screen, datagram)
      expect datagram.size <= 1_200 and receipt.size <= 1_200
      arrived.extend(batch_in(datagram).reports)
      _ = write_bytes("server", receipt, 0s)
    }

    expect helper.wait_for_exit(1s) == 0
    expect arrived.map(it => it.at) == times
    expect arrived.map(it => it.pulse) == looks.map(it => it.pulse)
  })
}

fn start_with_token(token: Str) -> HostProcess {
  serve = "serve --listen 127.0.0.1:8091 --console 8090"
  server = start_command("CONSOLE_TOKEN={shlex.quote(token)} {serve}")
  _ = server.wait_for_exit(1s)
  server
}

fn reply_to_first(line: [u8]) -> Text {
  reply = write_bytes("first", concat([line, "\n"]), 1s).bytes().utf8_lossy()
  close("first")
  reply
}

const wrong_token = "ERR auth begin with AUTH and your token\n"

test "a token with blanks signs her in, and they count exactly" {
  scenarios.run(main, autostart: false, () => {
    _ = start_with_token("correct horse battery staple")
    expect reply_to_first("AUTH correct horse battery staple") == "OK\n"
    expect reply_to_first(" auth \t correct horse battery staple \r") == "OK\n"
    for wrong in ["correct", "correct horse", "correct  horse battery staple"] {
      expect reply_to_first("AUTH {wrong}") == wrong_token
    }

    expect reply_to_first("AUTHcorrect horse battery staple") == wrong_token
  })
}

test "the server starts just if its token fits on a line" {
  scenarios.run(main, autostart: false, () => {
    (size, fits) = each((2_000, true), (2_043, true), (2_044, false), (3_000, false))
    token = "x".repeat(size)
    server = start_with_token(token)
    if fits {
      expect reply_to_first("AUTH {token}{each("", "\r")}") == "OK\n"
    } else {
      expect server.wait_for_exit(1s) == 2 and server.stdout().is_empty()
      expect server.stderr().contains("CONSOLE_TOKEN") and not server.stderr().contains("xxx")
    }
  })
}

type TokenPart = text(Text) | blank | tab | padding(Repeats) | like_http | replacement

fn token_of(parts: [TokenPart]) -> Text {
  pieces: List<Text> = parts.map(part => match part {
    :text(text) => text.replace("\0", "")  // No variable can hold one.
    :blank => " "
    :tab => "\t"
    :padding(size) => "x".repeat(size)
    :like_http => "/ HTTP/1.1"
    :replacement => "\u{FFFD}"
  })

  pieces.join("")
}

test "if the server starts, its token signs her in, and nothing near it does" (
  parts: List<TokenPart>,
) {
  token = token_of(parts)
  scenarios.run(main, autostart: false, () => {
    server = start_with_token(token)
    if server.stdout().is_empty() {
      expect server.wait_for_exit(1s) == 2 and server.stderr().contains("CONSOLE_TOKEN")
      return
    }

    expect reply_to_first("AUTH {token}") == "OK\n"
    not_utf8: List<u8> = [0xFF]
    for near in [
      copy token.bytes[1..],
      copy token.bytes[..token.size - 1],
      concat([token, " x"]),
      concat([token, "\u{A0}"]),
      token.bytes.replace(" ", "  "),
      token.bytes.replace(" ", "\t"),
      token.bytes.replace("\u{FFFD}", not_utf8),
      token.bytes.upper_ascii(),
    ] {
      expect near == token.bytes or not reply_to_first(concat(["AUTH ", near])).starts_with("OK")
    }
  })
}
