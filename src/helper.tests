import keys
import ./scene

with keys.Keys, keys.KeyChecks = scene.fake_keys()

// This is what the screen with the longest name has for its reports.
pub fn least_room() -> Int { room_in(scene.channel(scene.longest_name)) }

test "packing keeps every report in order, in batches that fit" (drawn: List<Report>) {
  waiting = drawn.map(report => outgoing.shortened(report, 800))
  groups = pack(waiting, 800)
  expect groups.flat_map(group => group) == waiting
  expect groups.all(group => json.encode(group).size <= 800 + "[]".size)
}

test "a batch has all the room that 1,200 bytes leave" {
  channel = scene.channel(each("twin", "cloud", "laptop", "desktop", scene.longest_name))
  expect channel.seal(:batch, "x".repeat(channel.capacity())).size <= 1_200
  expect channel.seal(:batch, "x".repeat(channel.capacity() + 1)).size > 1_200
}
