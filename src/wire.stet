// The datagrams between a helper and the server. Each is `OD1 SCREEN SEALED`, where SEALED is JSON
// that's encrypted with that screen's key, so that nobody on the network can read or forge a label.
import error
import json { Json }
import keys { Key, Keys }
import ./reports { Report, ScreenName }

// Some networks drop a datagram that takes more than one packet, so none that's sent is larger.
const max_sent_size = 1_200

// An earlier `send` made larger ones.
pub const max_received_size = 16_384

// Sealing adds this many bytes, and then writes four characters for every three.
const seal_size = 41

const min_key_size = 16

// The helper chooses the id, to tell which batch a receipt is for.
pub data Batch is Json { id: Int, reports: List<Report> }

// The batch is on disk, apart from `early` reports, which were dated after the server's clock.
pub data Receipt is Json { id: Int, early: Size }

// This is sealed in, so that one kind of datagram can't be passed off as the other.
pub type Kind = batch | receipt

pub type Channel { pub readonly screen: ScreenName, key: Key }

pub fn key_name(screen: ScreenName) -> Text { "STET_KEY_{screen.upper_ascii()}" }

// Returns none unless the screen has a key that's long enough.
pub fn channel_of(screen: ScreenName) -> Channel? {
  key = try Keys.get_any(key_name(screen))
  if keys.has_min_size(key, min_key_size) { Channel { screen, key } } else { none }
}

// Returns the screen that a datagram says it's from, and its sealed part.
pub fn split(datagram: [u8]) -> (ScreenName, Text)? {
  ["OD1", screen, sealed] = (try datagram.utf8()).split(' ').list()[..] else return none
  (try ScreenName.of(screen), sealed)
}

fn Channel.context(self, kind: Kind) -> keys.Message { "oneday 1 {kind.name} {@screen}" }

pub fn Channel.seal(self, kind: Kind, contents: Str) -> Text {
  :ok(sealed) =
    Keys.seal(@key, @context(kind), contents) else fail error.other("can't seal a datagram")
  "OD1 {@screen} {sealed}"
}

// The most bytes that may be sealed in one datagram.
pub fn Channel.capacity(self) -> Int { (max_sent_size - "OD1 {@screen} ".size) * 3 / 4 - seal_size }

// Returns none unless it was sealed with this screen's key, and as this kind.
pub fn Channel.unseal(self, kind: Kind, sealed: Str) -> Text? {
  (try keys.unseal(@key, @context(kind), sealed)).into_text()
}
