// Helpers for the tests that run the real main on a simulated network, disk and clock.
import json
import keys { FakeKeys }
import server/scenarios { close, udp_connect_to, write_bytes, write_bytes_until }
import ./main
import ./reports { Report, ScreenName }
import ./times { at }
import ./wire { Batch, Channel, Receipt }

pub const token = "her-token-0123456789abcdef"
pub const longest_name = "the_screen_with_the_longest_name"

// The server starts on 2027-03-01 at 09:00 UTC, so the tests report on the day before.
pub fn with_server(scene: fn()) {
  scenarios.run(
    main.main,
    settings: ["serve", "--listen", "127.0.0.1:8091", "--console", "8090", "CONSOLE_TOKEN={token}"],
    scene,
  )
}

pub fn fake_keys() -> FakeKeys {
  FakeKeys.with_keys([
    ("STET_KEY_LAPTOP", "laptop-key-0123456789abcdef".bytes),
    ("STET_KEY_TWIN", "laptop-key-0123456789abcdef".bytes),
    ("STET_KEY_DESKTOP", "desktop-key-0123456789abcdef".bytes),
    ("STET_KEY_CLOUD", "cloud-key-0123456789abcdef".bytes),
    ("STET_KEY_{longest_name.upper_ascii()}", "another-key-0123456789abcdef".bytes),
    ("STET_KEY_WEAK", "short".bytes),
  ])
}

pub fn channel(screen: ScreenName) -> Channel {
  wire.channel_of(screen) else panic("the screen has no key")
}

// Returns the reply, which is empty if there wasn't one.
pub fn send_datagram(sender: Str, datagram: [u8]) -> List<u8> {
  udp_connect_to(sender, 8091)
  write_bytes(sender, datagram, 2s).bytes()
}

pub fn send_batch(screen: ScreenName, reports: List<Report>) -> Receipt? {
  datagram = channel(screen).seal(:batch, json.encode(Batch { id: 7, reports }))
  (_, sealed) = try wire.split(send_datagram(screen, datagram))
  json.decode<Receipt>(try channel(screen).unseal(:receipt, sealed))
}

// Sends a line on a new connection, after her token, and returns the reply.
pub fn ask(line: Str, connection: Str = "console") -> Text {
  reply = write_bytes_until(connection, "AUTH {token}\n{line}\nQUIT\n", 1m, it => it.is_closed())
  close(connection)
  reply.bytes().utf8_lossy().trim_prefix("OK\n").trim_suffix("\nOK\n")
}

// Expects each report to be confirmed.
pub fn send_all(screen: ScreenName, reports: [Report]) {
  for group in reports.chunks(100) { expect send_batch(screen, copy group) is not none }
}

pub fn typing(time: Str) -> Report { Report { at: at(time), window: "notes", pulse: true } }

pub fn report_results() {
  report = Report { at: at("09:00:00"), window: "Oncology results", pulse: true }
  expect send_batch("laptop", [report]) is not none
}
