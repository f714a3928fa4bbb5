// The sending half of a helper. It reads reports from standard input, and sends each until the
// server confirms it. Its backlog is only in memory, so that no private label reaches this
// machine's disk.
import backoff
import io
import json { Json }
import net
import queue { Queue }
import settings
import tasks
import ./reports { Label, Report }
import ./texts
import ./wire { Batch, Channel, Receipt }

// That's 11 days at a report every 5 seconds. After that, the script that writes them has to wait.
const max_backlog = 200_000

const max_batch_id = (1 << 50) - 1
const receipt_timeout = 5s
const max_retry_delay = 30s

// This takes the place of a whole label, since cutting one short could cut off just the words that
// make it private.
const too_long: Label = "(too long)"

// A report as her script writes it, with labels of any length.
data Line is Json { at: Moment, window: Text? = none, call: Text? = none, pulse: Bool = false }

// Returns false if its input failed, or some report was malformed or was refused. A failure in
// either task would lose the backlog, so the only one allowed is for being stopped.
pub fn run(server: settings.Peer, channel: Channel) -> Bool fails NoAnswer {
  Queue<Report>.new(max_backlog).with_handle(backlog => {
    (is_well_formed, is_accepted) =
      tasks.all(() => read_reports(backlog), () => send_reports(backlog, server, channel))

    is_well_formed and is_accepted
  })
}

fn read_reports(backlog: fn(take queue.Request<Report>) -> queue.Response<Report>) -> Bool {
  var input = io.stdin(), number = 0, is_well_formed = true
  loop {
    next = input.read_line() catch e {
      Log.line("{e}; sending what was read before that")
      is_well_formed = false
      break
    }

    line = next else break
    number += 1
    if line.trim().is_empty() { continue }
    if parse_report(line) is some(report) {
      if not queue.put(backlog, report) { fail NoAnswer {} }
    } else {
      Log.line("line {number} isn't a report")
      is_well_formed = false
    }
  }

  queue.close(backlog)
  is_well_formed
}

fn parse_report(bytes: [u8]) -> Report? {
  line = json.decode_strict<Line>(bytes.utf8_lossy()) catch _ { return none }
  is_utf8 = bytes.utf8() is not none

  // A blank call is no call, so nothing may stand in for it.
  call = if line.call is some(label) and texts.is_blank(label) { none } else { line.call }
  Report {
    at: line.at,
    window: line.window.map(label => fitted(intact(label, is_utf8))),
    call: call.map(label => fitted(intact(label, is_utf8))),
    pulse: line.pulse,
  }
}

// Decoding puts U+FFFD for what isn't UTF-8, which could be a letter of a private text.
fn intact(label: Str, is_line_utf8: Bool) -> Str {
  if is_line_utf8 or not label.contains("\u{FFFD}") { label } else { "(not UTF-8)" }
}

fn fitted(label: Str) -> Label { Label.of(texts.tidy(label)) else too_long }

// How many bytes of JSON a batch's reports may take, with the commas between them.
fn room_in(channel: Channel) -> Int {
  channel.capacity() - json.encode(Batch { id: max_batch_id, reports: [] }).size
}

// Withholds the longer label if the report wouldn't fit, and then the other if need be.
fn shortened(take report: Report, room: Int) -> Report {
  claim result.at == (old report).at and result.pulse == (old report).pulse
  claim result.window == (old report).window
    or ((old report).window is not none and result.window == too_long)
  claim result.call == (old report).call
    or ((old report).call is not none and result.call == too_long)

  for _ in 0..2 {
    if json.encode(report).size <= room { break }
    edit longer = if json_size(report.window) >= json_size(report.call) {
      report.window
    } else {
      report.call
    }

    if longer is not none { longer = too_long }
  }

  report
}

fn json_size(label: Label?) -> Int {
  if label is some(text) { json.encode(text).size } else { 0 }
}

fn send_reports(
  backlog: fn(take queue.Request<Report>) -> queue.Response<Report>,
  server: settings.Peer,
  channel: Channel,
) -> Bool {
  room = room_in(channel)
  var is_accepted = true
  while queue.pop_many(backlog, 1_000) is :ok(waiting) {
    groups = pack(waiting.map(report => shortened(report, room)), room)
    if not deliver_all(groups, server, channel) { is_accepted = false }
  }

  is_accepted
}

spec fn was_delivered(group: [Report]) -> Bool {
  any deliver(batch, _, _) returned _ { batch.reports == group }
}

// Returns false if some report was refused.
fn deliver_all(groups: [List<Report>], server: settings.Peer, channel: Channel) -> Bool {
  claim if succeeds {
    every group in groups { was_delivered(group) }
  }

  var is_accepted = true
  for group in groups {
    receipt = deliver(Batch { id: Random.below(max_batch_id + 1), reports: group }, server, channel)
    if receipt.early > 0 {
      Log.line("the server refused {receipt.early} reports from the future, so check the clocks")
      is_accepted = false
    }
  }

  is_accepted
}

// Each report has to fit in `room` by itself.
fn pack(waiting: [Report], room: Int) -> List<List<Report>> {
  claim result.flat_map(group => group) == waiting

  var groups = List<List<Report>>(), left = 0
  for done, report in waiting {
    invariant groups.flat_map(group => group) == waiting[..done]

    size = json.encode(report).size + 1
    if size > left {
      groups.push([])
      left = room + 1  // The first needs no comma.
    }

    groups[groups.size - 1].push(report)
    left -= size
  }

  groups
}

fn deliver(batch: Batch, server: settings.Peer, channel: Channel) -> Receipt {
  // It doesn't return until the server has confirmed this very batch.
  claim if succeeds { result.id == batch.id and try_once returned some(_) }

  var failures = 0
  loop {
    // A key that fails to seal or unseal is tried again, as the network is.
    answer = try_once(batch, server, channel) catch _ { none }
    if answer is some(receipt) { return receipt }
    failures += 1
    if failures == 3 {
      Log.line("no receipt yet, so check the address and the key; still trying")
    }

    delay = backoff.delay_after(failures, 250ms, max_retry_delay)
    if tasks.sleep(delay) is not :woke { fail NoAnswer {} }
  }
}

// Each try has a new socket, since a laptop may have moved to another network.
fn try_once(batch: Batch, server: settings.Peer, channel: Channel) -> Receipt? {
  claim if succeeds and result is some(receipt) {
    receipt.id == batch.id and any wire.Channel.unseal(_, kind, _) returned contents {
      kind is :receipt and contents is some(text) and json.try_decode<Receipt>(text) == receipt
    }
  }

  datagram = channel.seal(:batch, json.encode(batch))
  :ok(socket) = Udp.connect(server.host, server.port) else return none
  if Udp.write(socket, datagram) is not :sent { return none }
  var reply = List<u8>()
  arrival = tasks.limit_waits(
    receipt_timeout,
    () => Udp.receive(socket, edit reply, wire.max_received_size),
  )
  if arrival is not :ok(_, _) { return none }
  (_, sealed) = try wire.split(reply)
  receipt = try json.try_decode<Receipt>(try channel.unseal(:receipt, sealed))
  if receipt.id == batch.id { receipt } else { none }
}
