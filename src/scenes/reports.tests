// What the server does with the helpers' datagrams.
import json
import keys
import tasks
import server/scenarios { move_clock, power_loss, set_disk_fault, start }
import /src/reports { Label, Report }
import /src/scene { ask, channel, longest_name, send_batch, send_datagram, typing, with_server }
import /src/times { at }
import /src/wire { Batch, Receipt }

with scenarios
with keys.Keys, keys.KeyChecks = scene.fake_keys()

test "a confirmed batch survives a power failure, and a repeat adds nothing" {
  with_server(() => {
    for _ in 0..2 {
      expect send_batch("laptop", [typing("09:00:00"), typing("09:00:10")])
        == Receipt { id: 7, early: 0 }
    }

    power_loss()
    start([])
    expect ask("SCREENS yesterday") == "OK 1\n0:01:10  laptop"
  })
}

test "a batch that can't be saved gets no receipt" {
  with_server(() => {
    set_disk_fault(:full)
    expect send_batch("laptop", [typing("09:00:00")]) is none
  })
}

test "a report from the future is left out, and the rest of its batch is kept" {
  with_server(() => {
    early = Report { at: Clock.now() + 2m, window: "notes", pulse: true }
    expect send_batch("laptop", [early, typing("09:00:00")])?.early == 1
    move_clock(1h)
    expect ask("SCREENS yesterday today") == "OK 1\n0:01:00  laptop"
  })
}

test "a helper's clock may be up to a minute ahead" {
  with_server(() => {
    (lead, early) = each((1s, 0), (60s, 0), (60.5s, 1))
    report = Report { at: Clock.now() + lead, window: "notes", pulse: true }
    expect send_batch("laptop", [report]) == Receipt { id: 7, early }
    move_clock(1h)
    expect ask("SCREENS") == if early == 0 { "OK 1\n0:01:00  laptop" } else { "OK 0" }
  })
}

test "no report is too old" {
  with_server(() => {
    report = Report { at: Moment.from_ms(-90_500), window: "notes", pulse: true }
    expect send_batch("laptop", [report]) == Receipt { id: 7, early: 0 }
    expect ask("TIMELINE 1969-12-31").contains("23:58:29  0:01:00   unknown  unsorted  laptop")
  })
}

test "a datagram that isn't a batch under its screen's key is ignored" {
  with_server(() => {
    batch = json.encode(Batch { id: 1, reports: [typing("09:00:00")] })
    sealed = channel("cloud").seal(:batch, batch)
    for datagram in [
      "hello",
      "OD1 laptop {batch}",
      sealed.replace("OD1 cloud", "OD1 laptop"),
      sealed.replace("OD1 cloud", "OD1 tablet"),
      sealed.replace("OD1 cloud", "OD1 weak"),
      sealed.first_bytes(sealed.size - 4),
      channel("cloud").seal(:receipt, batch),
      channel("cloud").seal(:batch, "not JSON"),
    ] {
      expect send_datagram("stranger", datagram).is_empty()
    }

    expect ask("SCREENS yesterday") == "OK 0"
    expect not send_datagram("cloud", sealed).is_empty()
  })
}

test "a datagram can't be passed off as another screen's, even one with the same key" {
  with_server(() => {
    sealed =
      channel("twin").seal(:batch, json.encode(Batch { id: 1, reports: [typing("09:00:00")] }))
    expect send_datagram("stranger", sealed.replace("OD1 twin", "OD1 laptop")).is_empty()
    expect not send_datagram("twin", sealed).is_empty()
  })
}

test "the server takes the largest datagram that an earlier `send` made" {
  with_server(() => {
    label = Label(`"`.repeat(1_000))
    report = Report { ..typing("09:00:00"), window: label, call: label }
    expect send_batch(longest_name, [report]) == Receipt { id: 7, early: 0 }
    expect ask("UNSORTED yesterday") == "OK 1\n0:01:00  {label}"
  })
}

test "two screens that both claim the morning share it" {
  with_server(() => {
    _ = send_batch("desktop", [typing("09:00:20")])
    _ = send_batch("laptop", [typing("09:00:00"), Report { at: at("09:00:30"), window: "notes" }])
    expect ask("SCREENS yesterday") == "OK 2\n0:01:00  desktop\n0:00:20  laptop"
    expect ask("screens") == "OK 0"
  })
}

test "a correction stands, though it's made while two helpers are reporting that time" {
  with_server(() => {
    simulate(only: [], () => {
      _ = tasks.all(
        () => ask("FIX yesterday 09:00 09:05 book"),
        () => send_batch("laptop", [typing("09:00:00"), typing("09:05:00")]),
        () => send_batch("desktop", [typing("09:01:00"), typing("09:05:30")]),
      )
    })

    expect ask("RULE diary notes") == "OK #2"
    expect ask("TOTALS yesterday") == "OK 3\n23:53:30  unknown\n0:05:00   book\n0:01:30   diary"
  })
}

test "whatever fails, a confirmed batch and a confirmed correction are kept" {
  with_server(() => {
    (receipt, reply) = simulate(() => {
      (send_batch("laptop", [typing("09:00:00")]), ask("FIX yesterday 10:00 11:00 book"))
    })

    screens = ask("SCREENS yesterday")
    expect screens == "OK 1\n0:01:00  laptop" or (screens == "OK 0" and receipt is none)
    totals = ask("TOTALS yesterday")
    expect totals == "OK 2\n23:00:00  unknown\n1:00:00   book"
      or (totals == "OK 1\n24:00:00  unknown" and not reply.starts_with("OK #1"))
  })
}
