// The sending half of a helper. It reads reports from standard input, and sends each until the
// server confirms it. Its backlog is only in memory, so that no private label reaches this
// machine's disk.
import backoff
import io
import json
import net
import queue { Queue }
import settings
import tasks
import ./outgoing
import ./reports { Report }
import ./wire { Batch, Channel, Receipt }

// That's 11 days at a report every 5 seconds. After that, the script that writes them has to wait.
const max_backlog = 200_000

const max_batch_id = (1 << 50) - 1
const receipt_timeout = 5s
const max_retry_delay = 30s

// Returns false if its input failed, or some report was malformed or was refused. A failure in
// either task would lose the backlog, so the only one allowed is for being stopped.
pub fn run(server: settings.Peer, channel: Channel) -> Bool fails NoAnswer {
  room = room_in(channel)
  Queue<Report>.new(max_backlog).with_handle(backlog => {
    (is_well_formed, is_accepted) = tasks.all(
      () => read_reports(backlog, room),
      () => send_reports(backlog, room, server, channel),
    )

    is_well_formed and is_accepted
  })
}

fn read_reports(
  backlog: fn(take queue.Request<Report>) -> queue.Response<Report>,
  room: Int,
) -> Bool {
  var input = io.stdin(), number = 0, is_well_formed = true
  loop {
    next = input.read_line() catch e {
      Log.line("{e}; sending what was read before that")
      is_well_formed = false
      break
    }

    line = next else break
    number += 1
    if line.trim().is_empty() { continue }
    if outgoing.report_from(line, room) is some(report) {
      if not queue.put(backlog, report) { fail NoAnswer {} }
    } else {
      Log.line("line {number} isn't a report")
      is_well_formed = false
    }
  }

  queue.close(backlog)
  is_well_formed
}

// How many bytes of JSON a batch's reports may take, with the commas between them.
fn room_in(channel: Channel) -> Int {
  channel.capacity() - json.encode(Batch { id: max_batch_id, reports: [] }).size
}

fn send_reports(
  backlog: fn(take queue.Request<Report>) -> queue.Response<Report>,
  room: Int,
  server: settings.Peer,
  channel: Channel,
) -> Bool {
  var is_accepted = true
  while queue.pop_many(backlog, 1_000) is :ok(waiting) {
    if not deliver_all(pack(waiting, room), server, channel) { is_accepted = false }
  }

  is_accepted
}

spec fn was_delivered(group: [Report]) -> Bool {
  any deliver(batch, _, _) returned _ { batch.reports == group }
}

// Returns false if some report was refused.
fn deliver_all(groups: [List<Report>], server: settings.Peer, channel: Channel) -> Bool {
  claim if succeeds {
    every group in groups { was_delivered(group) }
  }

  var is_accepted = true
  for group in groups {
    receipt = deliver(Batch { id: Random.below(max_batch_id + 1), reports: group }, server, channel)
    if receipt.early > 0 {
      Log.line("the server refused {receipt.early} reports from the future, so check the clocks")
      is_accepted = false
    }
  }

  is_accepted
}

// Each report has to fit in `room` by itself.
fn pack(waiting: [Report], room: Int) -> List<List<Report>> {
  claim result.flat_map(group => group) == waiting

  var groups = List<List<Report>>(), left = 0
  for done, report in waiting {
    invariant groups.flat_map(group => group) == waiting[..done]

    size = json.encode(report).size + 1
    if size > left {
      groups.push([])
      left = room + 1  // The first needs no comma.
    }

    groups[groups.size - 1].push(report)
    left -= size
  }

  groups
}

fn deliver(batch: Batch, server: settings.Peer, channel: Channel) -> Receipt {
  // It doesn't return until the server has confirmed this very batch.
  claim if succeeds { result.id == batch.id and try_once returned some(_) }

  var failures = 0
  loop {
    // A key that fails to seal or unseal is tried again, as the network is.
    answer = try_once(batch, server, channel) catch _ { none }
    if answer is some(receipt) { return receipt }
    failures += 1
    if failures == 3 {
      Log.line("no receipt yet, so check the address and the key; still trying")
    }

    delay = backoff.delay_after(failures, 250ms, max_retry_delay)
    if tasks.sleep(delay) is not :woke { fail NoAnswer {} }
  }
}

// Each try has a new socket, since a laptop may have moved to another network.
fn try_once(batch: Batch, server: settings.Peer, channel: Channel) -> Receipt? {
  claim if succeeds and result is some(receipt) {
    receipt.id == batch.id and any wire.Channel.unseal(_, kind, _) returned contents {
      kind is :receipt and contents is some(text) and json.try_decode<Receipt>(text) == receipt
    }
  }

  datagram = channel.seal(:batch, json.encode(batch))
  :ok(socket) = Udp.connect(server.host, server.port) else return none
  if Udp.write(socket, datagram) is not :sent { return none }
  var reply = List<u8>()
  arrival = tasks.limit_waits(
    receipt_timeout,
    () => Udp.receive(socket, edit reply, wire.max_received_size),
  )
  if arrival is not :ok(_, _) { return none }
  (_, sealed) = try wire.split(reply)
  receipt = try json.try_decode<Receipt>(try channel.unseal(:receipt, sealed))
  if receipt.id == batch.id { receipt } else { none }
}
