// A text that she has marked private. The text may be a whole label, so it isn't stored either. A
// fingerprint has only its size and a salted hash, and is found by hashing each part of a label.
import siphash
import server/store

pub data Salt { bytes: [u8; 16] }

pub type Fingerprint { size: Size, salt: Salt, hash: u64 }

pub Fingerprint is store.Row

// Here and below, texts are in one of the forms that `marks.TextForm` lists.
pub fn Fingerprint.new(text: Str, salt: Salt) -> Fingerprint {
  Fingerprint { size: text.size, salt, hash: siphash.siphash(salt.bytes, text) }
}

pub fn Fingerprint.is_in(self, text: Str) -> Bool {
  claim result == any start in 0..=text.size - @size { @is_at(text, start) }

  for start in 0..=text.size - @size {
    if siphash.siphash(@salt.bytes, text.bytes[start..start + @size]) == @hash { return true }
  }

  false
}

spec fn Fingerprint.is_at(self, text: [u8], start: Int) -> Bool {
  siphash.siphash(@salt.bytes, text[start..start + @size]) == @hash
}

// Wherever a private text is in a label, it's found.
pub proof fn is_never_missed(text: Str, salt: Salt, label: Str, start: Size) {
  require start + text.size <= label.size and label.bytes[start..start + text.size] == text.bytes

  claim Fingerprint(text, salt).is_in(label)
}

test "a fingerprint is found just where its text is" (
  before: Text,
  text: Text,
  after: Text,
  salt: Salt,
) {
  fingerprint = Fingerprint(text, salt)
  expect fingerprint.is_in("{before}{text}{after}")
  expect fingerprint.is_in(before) == before.contains(text)
}
