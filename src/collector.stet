// Takes the helpers' datagrams. A batch gets a receipt only once it's on disk, and a helper sends
// it again until then, so anything that goes wrong here can be met with silence.
import json
import net
import tasks
import server/rules
import server/saved_state
import ./memory
import ./reports { Report, ScreenName }
import ./state { database, SampleKey, State }
import ./wire { Batch, Receipt }

// A report from further ahead than this comes from a wrong clock, and would spoil a day to come.
const max_clock_lead = 1m
const max_datagrams_at_once = 64

data Datagram { sender: net.Peer, bytes: List<u8> }

// Runs until it's canceled or the socket fails.
pub fn serve(socket: net.Socket) {
  tasks.workers<Datagram>(
    max_tasks: max_datagrams_at_once,
    limits: tasks.request_limits,
    () => next_datagram(socket),
    datagram => answer(socket, datagram) catch e { Log.line("can't save a batch: {e}") },
  )
}

fn next_datagram(socket: net.Socket) -> tasks.Next<Datagram> {
  var bytes = List<u8>()
  match Udp.receive(socket, edit bytes, wire.max_received_size) {
    :ok(_, sender) => :ok(Datagram { sender, bytes })
    :refused | :timed_out => :not_yet
    :closed | :canceled | :malformed => :done
  }
}

// A stranger gets no reply, and no line in the log.
fn answer(socket: net.Socket, datagram: Datagram) {
  // Nothing is saved unless the screen's key opened the datagram.
  claim before save(screen, batch) {
    any wire.Channel.unseal(channel, kind, _) returned contents {
      channel.screen == screen
        and kind is :batch
        and contents is some(text)
        and json.try_decode<Batch>(text) == batch
    }
  }

  claim before save(_, _) { memory.adjust_intake returned :open }
  claim never uses saved_state.Store except [save]

  // Nothing is confirmed until it's saved, and the receipt is the one that saving gave.
  claim before Udp.reply(_, _, _) { save returned _ }
  claim before wire.Channel.seal(_, kind, contents) {
    kind is :receipt and any save(_, _) returned receipt { contents == json.encode(receipt) }
  }

  (screen, sealed) = wire.split(datagram.bytes) else return
  channel = wire.channel_of(screen) else return
  contents = channel.unseal(:batch, sealed) else return

  // The reason isn't logged, because it might quote a label.
  batch = json.try_decode<Batch>(contents) else return Log.line("{screen} sent a malformed batch")
  if memory.adjust_intake() is :shut { return Log.line("can't save a batch: memory is full") }
  receipt = save(screen, batch)
  _ = Udp.reply(socket, datagram.sender, channel.seal(:receipt, json.encode(receipt)))
}

fn save(screen: ScreenName, batch: Batch) -> Receipt {
  claim if succeeds {
    saved_state.Database.change returned _
      and any record_batch(_, from, recorded, _) returned receipt {
        from == screen and recorded == batch and receipt == result
      }
  }

  database.change(rules.no_caller(), (state, tx) => record_batch(edit state, screen, batch, tx.now))
}

spec fn is_too_early(report: Report, now: Moment) -> Bool { report.at - now > 60s }

fn record_batch(edit state: State, screen: ScreenName, batch: Batch, now: Moment) -> Receipt {
  // The receipt depends on the batch and the clock alone, so it tells a helper nothing of her day.
  claim result.id == batch.id
  claim result.early == batch.reports.count(report => is_too_early(report, now))

  // Every other report is kept, and so are those that were confirmed before.
  claim state.has_lost_nothing_of(old state)
  claim every report in batch.reports { is_too_early(report, now) or state.holds(screen, report) }

  // A helper can't touch another screen's time, or spoil a day to come.
  claim every key: SampleKey {
    if key.1 != screen or key.0 * 1_000 > now.ms() + 60_000 {
      state.samples.row(key) == (old state).samples.row(key)
    }
  }

  claim identical(state.corrections, (old state).corrections)
  claim identical(state.bills, (old state).bills)

  var early: Size = 0
  for report in batch.reports {
    if report.at > now + max_clock_lead { early += 1 } else { state.record(screen, report) }
  }

  Receipt { id: batch.id, early }
}
