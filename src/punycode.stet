// Decodes Punycode (RFC 3492), in which registries list names that have letters beyond ASCII.

// These parameters come from section 5 of the RFC.
const base = 36
const min_threshold = 1
const max_threshold = 26
const skew = 38
const damp = 700
const initial_bias = 72
const initial_code = 128

// A letter's number fits in 32 bits, and each of its digits is worth at least ten of the last.
pub const max_bytes_per_letter = 11

// Decodes what follows "xn--" in a label. Returns none if it isn't valid Punycode.
pub fn decode(encoded: Str) -> List<Char>? {
  if not encoded.is_ascii() { return none }
  (literal, digits) = match encoded.find_last('-') {
    some(hyphen) if hyphen > 0 => (encoded[..hyphen], encoded[hyphen + 1..])
    else => ("", encoded)
  }

  var letters = literal.char_list(), cursor: Size = 0
  var code = initial_code, position = 0, bias = initial_bias
  while cursor < digits.size {
    is_first = cursor == 0
    delta = try read_delta(digits, edit cursor, bias)
    places = letters.size + 1
    bias = adapt_bias(delta, places, is_first)
    code += (position + delta) / places
    position = (position + delta) % places
    letters.insert(position, try Char.of(try u32.of(code)))
    position += 1
  }

  letters
}

// Reads one variable-length number. Returns none if it's cut short, or overflows the RFC's 32 bits.
fn read_delta(digits: [u8], edit cursor: Size, bias: Int) -> u32? {
  var delta: u32 = 0, weight = 1, level = base
  loop {
    digit = try digit_value(try digits.get(cursor))
    cursor += 1
    delta = try u32.of(Int(delta) + digit * weight)
    threshold = (level - bias).clamp(min_threshold, max_threshold)
    if digit < threshold { return delta }
    weight *= base - threshold
    level += base
  }
}

fn digit_value(byte: u8) -> Int? {
  match byte {
    'a'..='z' => Int(byte - 'a')
    'A'..='Z' => Int(byte - 'A')
    '0'..='9' => Int(byte - '0') + 26
    else => none
  }
}

fn adapt_bias(delta: Int, places: Int, is_first: Bool) -> Int {
  var scaled = delta / if is_first { damp } else { 2 }, level = 0
  scaled += scaled / places
  while scaled > (base - min_threshold) * max_threshold / 2 {
    scaled /= base - min_threshold
    level += base
  }

  level + (base - min_threshold + 1) * scaled / (scaled + skew)
}
