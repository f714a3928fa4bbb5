// What `send` does with its lines, with a real server or with one that the test plays.
import json
import keys
import server/scenarios {
  HostProcess, count_writes_containing, power_loss, run_command, set_disk_fault, start,
  start_command, udp_listen_at, wait, write_bytes,
}
import /src/generated { Repeats }
import /src/reports { Label, Report, ScreenName }
import /src/scene { ask, channel, longest_name, send_datagram, typing, with_server }
import /src/times { at }
import /src/wire { Batch, Receipt }

with scenarios
with keys.Keys, keys.KeyChecks = scene.fake_keys()

const send_laptop = "send --to 127.0.0.1:8091 --screen laptop"

data Title { text: Text, filler: Char, repeats: Repeats }

data Look { window: Title?, call: Title?, pulse: Bool }

fn line_for(look: Look, moment: Moment) -> Text {
  var line = json.object().put("at", "{moment}").put("pulse", look.pulse)
  for (field, drawn) in [("window", look.window), ("call", look.call)] {
    if drawn is some(title) {
      line = line.put(field, title.text + "{title.filler}".repeat(title.repeats))
    }
  }

  line.finish()
}

// A report every 30 seconds, which takes several batches.
fn quarter_hour_of_lines() -> Text {
  List
    .filled_by(30, i => json.encode(Report { ..typing("09:00:00"), at: at("09:00:00") + 30s * i }))
    .join("\n")
}

fn start_helper(lines: Str) -> HostProcess {
  helper = start_command("send --to 127.0.0.1:8092 --screen laptop", piped_input: lines.bytes)
  helper.close_input()
  helper
}

fn batch_in(datagram: [u8]) -> Batch {
  (screen, sealed) = wire.split(datagram) else panic("the helper sent nothing")
  json.decode<Batch>(channel(screen).unseal(:batch, sealed) else panic("it isn't a batch"))
}

// Plays the server to a helper. Returns the next batch that it sends.
fn next_batch() -> Batch { batch_in(write_bytes("server", "", 1m).bytes()) }

fn receipt_for(id: Int) -> Text { json.encode(Receipt { id, early: 0 }) }

fn reply_to_helper(datagram: Str) { _ = write_bytes("server", datagram, 0s) }

test "a helper goes on sending until the server has saved its backlog" {
  with_server(() => {
    set_disk_fault(:full)
    helper = start_command(send_laptop, piped_input: quarter_hour_of_lines().bytes)
    helper.close_input()
    expect helper.wait_for_exit(1m) is none

    set_disk_fault(:ok)
    expect helper.wait_for_exit(1m) == 0
    expect ask("SCREENS yesterday") == "OK 1\n0:15:30  laptop"
  })
}

test "whatever fails, a helper that says it's done has had every report saved" {
  with_server(() => {
    lines = "{json.encode(typing("09:00:00"))}\n \n{json.encode(typing("09:00:30"))}\n"
    helper = simulate(() => {
      started = start_command(send_laptop, piped_input: lines.bytes)
      started.close_input()
      _ = started.wait_for_exit(10s)
      started
    })

    // A fault may break its input before it has read its lines, or kill it along with the server.
    // It then has to be given them again.
    code = helper.wait_for_exit(2m) else panic("it's still sending")
    has_said_why = helper.stderr().contains("standard input")
    expect code == 0 or code > 128 or (code == 1 and has_said_why)
    if code != 0 { expect run_command(send_laptop, lines).exit_code == 0 }
    power_loss()
    start([])
    expect ask("SCREENS yesterday") == "OK 1\n0:01:30  laptop"
  })
}

test "a helper says what it couldn't send, and sends the rest" {
  with_server(() => {
    bad_line = each("oops", `{"at":"2030-01-01T00:00:00Z"}`)
    result = run_command(send_laptop, "{bad_line}\n{json.encode(typing("09:00:00"))}\n")
    expect result.exit_code == 1
    expect ask("SCREENS yesterday") == "OK 1\n0:01:00  laptop"

    expect run_command("send --to 127.0.0.1:8091 --screen {each("weak", "tablet")}").exit_code == 2
  })
}

test "a title with half an emoji makes its line no report, and the first of two at one time stays" {
  with_server(() => {
    lines = [
      `{"at":"2026-03-02T09:00:00Z","window":"notes","pulse":true}`,
      `{"at":"2026-03-02T09:00:00Z","window":"mail"}`,
      `{"at":"2026-03-02T09:00:30Z","window":"\ud83d"}`,
    ]
    result = run_command(send_laptop, "{lines.join("\n")}\n")
    expect result.exit_code == 1 and result.stderr.contains("line 3 isn't a report")
    expect ask("UNSORTED 2026-03-02") == "OK 1\n0:01:00  notes"
  })
}

test "a line with a blank call is sent, and its window and pulse count" {
  with_server(() => {
    line = json.encode(Report { ..typing("09:00:00"), call: Label(each("", " ", "\u{200B}")) })
    expect run_command(send_laptop, "{line}\n").exit_code == 0
    expect ask("UNSORTED yesterday") == "OK 1\n0:01:00  notes"
  })
}

test "a blank call is no call, though it's too long for a label" {
  with_server(() => {
    line = json.encode(Report { ..typing("09:00:00"), call: "CALL" })
    expect run_command(send_laptop, line.replace("CALL", "\u{3164}".repeat(334))).exit_code == 0
    expect ask("UNSORTED yesterday") == "OK 1\n0:01:00  notes"
  })
}

test "a private label that a script wrote in another encoding isn't stored" {
  with_server(() => {
    expect ask("PRIVATE health Dr Müller") == "OK #1 erased 0"
    latin_1: List<u8> = [0xFC]
    line = json.encode(Report { ..typing("09:00:00"), window: "Dr Müller: biopsy results" })
    expect run_command(send_laptop, line.bytes.replace("ü", latin_1)).exit_code == 0
    expect count_writes_containing("biopsy") == 0
    expect ask("UNSORTED yesterday") == "OK 1\n0:01:00  (not UTF-8)"
  })
}

test "whatever the labels, every report arrives in datagrams of at most 1,200 bytes" (
  looks: List<Look>,
) {
  screen = ScreenName(each("laptop", longest_name))
  with_server(() => {
    udp_listen_at("server", 8092)
    times = List.filled_by(looks.size, i => at("09:00:00") + 1.000001s * i)
    lines = List.filled_by(looks.size, i => line_for(looks[i], times[i])).join("\n")
    helper = start_command("send --to 127.0.0.1:8092 --screen {screen}", piped_input: lines.bytes)
    helper.close_input()

    var arrived = List<Report>()
    while arrived.size < looks.size {
      datagram = write_bytes("server", "", 1m).bytes()
      receipt = send_datagram(screen, datagram)
      expect datagram.size <= 1_200 and receipt.size <= 1_200
      arrived.extend(batch_in(datagram).reports)
      _ = write_bytes("server", receipt, 0s)
    }

    expect helper.wait_for_exit(1s) == 0
    expect arrived.map(it => it.at) == times
    expect arrived.map(it => it.pulse) == looks.map(it => it.pulse)
  })
}

test "a helper takes nothing for a receipt but its server's, for the batch that it's sending" {
  with_server(() => {
    udp_listen_at("server", 8092)
    helper = start_helper(json.encode(typing("09:00:00")))
    batch = next_batch()
    for forgery in [
      channel("laptop").seal(:receipt, receipt_for(batch.id + 1)),
      channel("laptop").seal(:receipt, receipt_for(batch.id - 1)),
      channel("laptop").seal(:batch, receipt_for(batch.id)),
      channel("desktop").seal(:receipt, receipt_for(batch.id)),
      "OD1 laptop {receipt_for(batch.id)}",
    ] {
      reply_to_helper(forgery)
      expect next_batch() == batch
    }

    reply_to_helper(channel("laptop").seal(:receipt, receipt_for(batch.id)))
    expect helper.wait_for_exit(1s) == 0
  })
}

test "a receipt that's played back confirms no later batch, even of a helper that has restarted" {
  with_server(() => {
    udp_listen_at("server", 8092)
    var overheard = List<Text>()
    for _ in 0..2 {
      helper = start_helper(quarter_hour_of_lines())
      var confirmed = List<Report>()
      while confirmed.size < 30 {
        batch = next_batch()
        for receipt in overheard {
          reply_to_helper(receipt)
          expect next_batch() == batch
        }

        overheard.push(channel("laptop").seal(:receipt, receipt_for(batch.id)))
        confirmed.extend(batch.reports)
        reply_to_helper(overheard[overheard.size - 1])
      }

      expect helper.wait_for_exit(1s) == 0
      expect confirmed.map(report => json.encode(report)).join("\n") == quarter_hour_of_lines()
    }
  })
}

test "a helper that's stopped with a backlog doesn't say that it succeeded" {
  with_server(() => {
    udp_listen_at("server", 8092)
    helper = start_helper(quarter_hour_of_lines())
    reply_to_helper(channel("laptop").seal(:receipt, receipt_for(next_batch().id)))
    helper.signal(:term)
    expect helper.wait_for_exit(10s) is some(code) and code != 0
  })
}

test "a helper outlasts days with no server, and then soon sends its backlog" {
  with_server(() => {
    helper = start_helper(json.encode(typing("09:00:00")))
    wait(72h)
    udp_listen_at("server", 8092)
    batch = next_batch()
    expect batch.reports == [typing("09:00:00")]
    reply_to_helper(channel("laptop").seal(:receipt, receipt_for(batch.id)))
    expect helper.wait_for_exit(1s) == 0
  })
}
