// Reads a domain name, or a mark, and finds the letters that are compared.
//
// The `check_written_` functions are only for a name or a mark as its line spells it. An xn-- name
// can decode to what they refuse, so the table may list that too. `check_any_text` is for all
// three: a written name, a decoded name and an entry of the table.
import unicode
import ./punycode

pub const max_letters = 63  // This is the longest label that DNS allows.

// The part of a name before its ending.
pub type Label = List<Char> where 1 <= it.size <= max_letters

// A mark or a disputed name. `written` is how its file spells it.
pub data Name { written: Text, label: Label }

pub type Problem =
  | not_utf8
  | forbidden(Char)
  | compatibility_form(Char)
  | no_label
  | too_long
  | bad_punycode
  | host_name
  | bad_ending

pub fn Problem.message(self) -> Text {
  match self {
    :not_utf8 => "it isn't UTF-8"
    :forbidden(' ') => "a domain name can't contain a space"
    :forbidden(letter) if letter is '!'..='~' => "a domain name can't contain '{letter}'"
    :forbidden(letter) => "a domain name can't contain {code_point(letter)}"
    :compatibility_form(letter) =>
      "{code_point(letter)} is a compatibility form, so write plain letters or the xn-- form"
    :no_label => "there's nothing before the ending"
    :too_long => "there are more than {max_letters} letters before the ending"
    :bad_punycode => "what follows xn-- isn't a valid international name"
    :host_name => "give the registered name, without www."
    :bad_ending => "give the registered name, with an ending like .com or .co.uk"
  }
}

pub fn Problem.message_for_mark(self) -> Text {
  if self is not :bad_ending { return @message() }
  "write the mark without dots, except in an ending like .co.uk"
}

// Reads a line that holds one name. Returns none for a blank line or a comment.
pub fn parse(line: [u8]) -> Name? {
  (written, label) = try parse_in_place(line)
  Name { written, label }
}

// Reads a line as `parse` does, but borrows the written name from it.
pub fn parse_in_place(line: [u8]) -> (Str, Label)? {
  claim if needs_no_parsing(line) { succeeds and result is not none }
  claim if succeeds and result is some((name, _)) { has_allowed_ending(name) }

  written = try content(line)

  // ASCII has no signs or forms. It's skipped here, and not inside those checks, so that the scan's
  // proofs can see that its lines never reach the Unicode functions that look for forms.
  is_ascii = written.is_ascii()
  if not is_ascii { check_written_signs(written) }
  check_any_text(written)
  (first, ending) = written.cut('.')
  if first.equals_no_case_ascii("www") and ending is some(rest) and rest.trim_suffix(".").has('.') {
    fail Problem.host_name
  }

  if first.is_empty() { fail Problem.no_label }
  if ending is some(rest) and not is_ending(rest) { fail Problem.bad_ending }
  if not is_ascii { check_written_forms(first) }
  is_punycode = first.first_bytes(4).equals_no_case_ascii("xn--")
  letters = if is_punycode { decode_label(first[4..]) } else { fold(first) }
  (written, Label.of(letters) else fail Problem.too_long)
}

// True if what follows the label, apart from a last dot, is nothing, or like .com, or like .co.uk.
pub spec fn has_allowed_ending(name: [u8]) -> Bool {
  dot = name.find_or_end('.')
  end = name.size - Int(name.last() == '.')
  is_one_part = end - dot > 1 and every at in dot + 1..end { name[at] != '.' }
  is_two_parts = (end - dot is 6 | 7) and every at in dot + 1..end {
    if at == end - 3 { name[at] == '.' } else { name[at].is_letter() }
  }

  dot == end or is_one_part or is_two_parts
}

// True if this may follow a name's first dot. More than this could be the rest of a host name.
fn is_ending(rest: [u8]) -> Bool {
  (first, second) = (rest.strip_suffix(".") else rest).cut('.')
  last = second else return rest.is_empty() or not first.is_empty()
  2 <= first.size <= 3 and last.size == 2 and first.all(u8.is_letter) and last.all(u8.is_letter)
}

// Returns a line without the space around it, or none for a blank line or a comment. Any line may
// begin with a byte order mark, since lists get joined together.
pub fn content(line: [u8]) -> Str? {
  claim if needs_no_parsing(line) {
    succeeds and result is some(kept) and kept.bytes == without_cr(line)
  }

  text = line.utf8() else fail Problem.not_utf8
  trimmed = if text.is_ascii() {
    text.trim_chars(ascii_spaces)
  } else {
    unicode.trim(text.trim_prefix("\u{feff}"))
  }

  if not trimmed.is_empty() and not trimmed.starts_with("#") { return trimmed }

  // If a file's lines end in some other way, or another file has been joined on, a comment would
  // hide what follows it.
  for letter in trimmed.chars {
    if is_line_break(letter) or letter == '\u{feff}' { fail Problem.forbidden(letter) }
  }

  none
}

// True of Unicode's line breaks other than LF, which don't end a line here.
pub fn is_line_break(letter: Char) -> Bool {
  letter is '\r' | '\u{b}' | '\u{c}' | '\u{85}' | '\u{2028}' | '\u{2029}'
}

const ascii_spaces = ascii_set_where(byte => Char(byte).is_space())

// Fails on the signs that come with pasted text: those of trademarks, printers' quotes and dashes,
// and wide ASCII.
fn check_written_signs(written: Str) {
  for letter in written.chars {
    is_wide = letter is '\u{ff01}'..='\u{ff5e}'
    if is_wide or letter is '©' | '®' | '℠' | '™' | '«' | '»' | '\u{2010}'..='\u{205e}' {
      fail Problem.forbidden(letter)
    }
  }
}

// Fails on a ligature, a half-width letter or the like, which wouldn't match the plain letters that
// it stands for. One that loses its form along with its case, as the micro sign does, is harmless.
fn check_written_forms(label: Str) {
  // The first test is the quickest, and only fails on a form or on an accent that's typed apart.
  if unicode.nfkc(label) == label or has_no_forms(label) { return }
  for letter in label.chars {
    if not has_no_forms(Text.from_chars(fold("{letter}"))) {
      fail Problem.compatibility_form(letter)
    }
  }
}

// True if none of the characters is a compatibility form.
fn has_no_forms(text: Str) -> Bool { unicode.nfkd(text) == unicode.nfd(text) }

// Fails on what would show that this is a URL, a row of a spreadsheet or the like, and on anything
// that could disguise a name or the report.
pub fn check_any_text(text: Str) {
  claim if every byte in text.bytes { byte is 'a'..='z' | 'A'..='Z' | '0'..='9' | '-' | '.' } {
    succeeds
  }

  if text.skip(0, allowed_ascii) == text.size { return }
  var may_join = false
  for letter in text.chars {
    is_spelling = may_join and is_joiner(letter)
    if not is_allowed(letter) and not is_spelling { fail Problem.forbidden(letter) }
    may_join = Int(letter) >= 128 and not is_joiner(letter)
  }
}

// These can't be seen, but registered Persian and Indic names are spelled with them.
fn is_joiner(letter: Char) -> Bool { letter is '\u{200c}' | '\u{200d}' }

const allowed_ascii = ascii_set_where(byte => is_allowed(Char(byte)))

// True if a decoded name, or the table, may have this letter anywhere.
pub fn is_allowed(letter: Char) -> Bool {
  match letter {
    'a'..='z' | 'A'..='Z' | '0'..='9' | '-' | '_' | '.' => true
    '\u{3002}' | '\u{ff0e}' | '\u{ff61}' => false  // These East Asian dots would hide the ending.
    else => Int(letter) >= 128
      and not letter.is_space()
      and not letter.is_unsafe_to_print()
      and not unicode.is_default_ignorable(letter)
  }
}

// Returns the letters as a registry holds them, with no case and with their accents attached.
pub fn fold(text: Str) -> List<Char> {
  if text.is_ascii() { return text.bytes.map(byte => Char(byte.lower_ascii())) }

  // Accents come off first, since a letter such as İ has no lower case while its dot is attached.
  // Registries tell a final sigma from an ordinary one, though case folding doesn't.
  var folded = ""
  folded.reserve(text.size)
  for letter in unicode.nfd(text).chars {
    folded.push_char(if letter == 'ς' { letter } else { unicode.fold_char(letter) })
  }

  unicode.nfc(folded).char_list()
}

// The decoded letters are exactly what was registered, so they aren't folded.
fn decode_label(encoded: Str) -> List<Char> {
  // Decoding takes quadratic time, so one huge line mustn't get that far.
  if encoded.size > max_letters * punycode.max_bytes_per_letter { fail Problem.too_long }
  letters = punycode.decode(encoded.lower_ascii()) else fail Problem.bad_punycode

  // Otherwise xn--acme- would be taken for acme.
  if letters.all(letter => Int(letter) < 128) { fail Problem.bad_punycode }
  check_any_text(Text.from_chars(letters))
  letters
}

pub fn code_point(letter: Char) -> Text { "U+{Int(letter).hex(4).upper_ascii()}" }

// The rest says which lines the scan may read by itself, without `parse`.

// A short line of ASCII letters, digits, hyphens and dots, with an ending that's allowed. It may
// end with a CR.
pub spec fn is_simple_line(line: [u8]) -> Bool {
  line.size <= max_letters
    and (every byte in without_cr(line) { byte is 'a'..='z' | 'A'..='Z' | '0'..='9' | '-' | '.' })
    and has_allowed_ending(without_cr(line))
}

pub spec fn without_cr(line: [u8]) -> [u8] { line[..line.size - Int(line.last() == '\r')] }

// The scan takes such a line for a name, without parsing it.
pub spec fn needs_no_parsing(line: [u8]) -> Bool {
  is_simple_line(line)
    and line.size > 0
    and line[0] is not '.' | '\r'
    and not begins_with(line, "www.")
    and not begins_with(line, "xn--")
}

// The scan may decode such a line by itself.
pub spec fn is_encoded_line(line: [u8]) -> Bool {
  is_simple_line(line) and begins_with(line, "xn--")
}

spec fn begins_with(line: [u8], prefix: [u8]) -> Bool {
  prefix.size <= line.size and every at, byte in prefix { line[at].lower_ascii() == byte }
}
