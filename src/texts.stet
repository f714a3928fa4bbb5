// Compares her texts with labels. A text has four forms, and each is made from the one before.
//
//   tidy       has no stray blanks or controls. Labels are stored and shown like this.
//   caseless   is in one case. Projects' names are stored like this.
//   canonical  has no differences that she can't see. Rules' texts are stored and shown like this.
//   plain      has plain punctuation. It's only for matching, in a Pattern and a Searchable.
import unicode
import ./old_data { OldForms }

pub const plain_punctuation = `'"-`

// Titles often have characters that she can't see, and so wouldn't type in a rule. This drops the
// invisible ones, and turns each run of blanks and controls into one space.
pub fn tidy(label: Str) -> Text {
  var text = "", needs_space = false
  for c in label.chars {
    if is_invisible(c) { continue }
    if c.is_space() or c.is_unsafe_to_print() {
      needs_space = not text.is_empty()
      continue
    }

    if needs_space { text.push(' ') }
    needs_space = false
    text.push_char(c)
  }

  text
}

// These are the soft hyphen, zero-width characters, and marks of direction.
fn is_invisible(c: Char) -> Bool {
  Int(c) is 0xAD | 0x61C | 0x200B..=0x200F | 0x202A..=0x202E | 0x2060..=0x2069 | 0xFEFF
}

// Whether a label has only blanks and invisible characters. That includes those that `tidy` keeps,
// such as an emoji's selector.
pub fn is_blank(label: Str) -> Bool {
  tidy(label).chars.all(c => c == ' ' or unicode.is_default_ignorable(c))
}

pub fn caseless(text: Str) -> Text { unicode.name_key(tidy(text)) }

// Texts that read the same have one canonical form, but for their punctuation.
pub fn canonical(text: Str) -> Text { without_fine_differences(caseless(text)) }

fn without_fine_differences(text: Str) -> Text {
  if text.is_ascii() { return text }
  var visible = ""
  for c in text.chars {
    if not unicode.is_default_ignorable(c) { visible.push_char(c) }
  }

  // Turkish pairs I with ı and İ with i, where others pair I with i, so all four are one letter.
  unicode.nfc(unicode.nfd(tidy(visible)).replace("ı", "i").replace("i\u{307}", "i"))
}

// Programs write curly quotes and long dashes where she would type a plain one.
pub table plain_char(c: Char) -> Char {
  '‘' or '’' or 'ʼ'                     => '\''
  '“' or '”' or '„'                     => '"'
  '\u{2010}'..='\u{2015}' or '\u{2212}' => '-'
  else                                  => c
}

pub fn with_plain_punctuation(text: Str) -> Text { with_plain(plain_punctuation, text) }

// Replaces the other forms of each character in `kinds`.
pub fn with_plain(kinds: Str, text: Str) -> Text {
  if text.is_ascii() { return text }
  var replaced = ""
  for c in text.chars {
    plain = plain_char(c)
    replaced.push_char(if plain != c and kinds.chars.has(plain) { plain } else { c })
  }

  replaced
}

// The text of a rule or a mark, ready to be looked for.
pub type Pattern { pub readonly plain: Text }

// Takes the text as it was parsed or stored. It mustn't be made canonical again, since that drops
// one more dot from an i that has several, and changes what an earlier version stored.
pub fn Pattern.new(text: Str) -> Pattern { Pattern { plain: with_plain_punctuation(text) } }

// A label, ready to be searched for many patterns.
pub type Searchable { pub readonly plain: Text, pub readonly old_forms: OldForms }

pub fn Searchable.new(label: Str) -> Searchable {
  caseless_form = caseless(label)
  canonical_form = without_fine_differences(caseless_form)
  plain = with_plain_punctuation(canonical_form)
  Searchable { plain, old_forms: OldForms(caseless_form, canonical_form) }
}

pub fn Searchable.has(self, pattern: Pattern) -> Bool {
  @plain.contains(pattern.plain) or @old_forms.has_rule(pattern)
}
