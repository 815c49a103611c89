// Decodes Punycode (RFC 3492), in which registries list names that have letters beyond ASCII.

// These parameters come from section 5 of the RFC.
const base = 36
const min_threshold = 1
const max_threshold = 26
const skew = 38
const damp = 700
const initial_bias = 72
const initial_code = 128

// A letter's number fits in 32 bits, and each of its digits is worth at least ten of the last.
pub const max_bytes_per_letter = 11

// Decodes what follows "xn--" in a label. Returns none if it isn't valid Punycode.
pub fn decode(encoded: Str) -> List<Char>? {
  if not encoded.is_ascii() { return none }
  literal_size = encoded.find_last('-') else 0
  var letters = encoded[..literal_size].char_list()
  _ = try each_insertion(encoded, literal_size, (at, letter) => letters.insert(at, letter))
  letters
}

// A label begins as the bytes before its last hyphen. This visits each letter that's then inserted,
// with its position. Returns how many there were, or none if that isn't valid Punycode.
pub inline fn each_insertion(encoded: [u8], literal_size: Size, insert: fn(Size, Char)) -> Size? {
  var cursor: Size = if literal_size > 0 { literal_size + 1 } else { 0 }, places = literal_size + 1
  var code = initial_code, position: Size = 0, bias = initial_bias
  while cursor < encoded.size {
    delta = try read_delta(encoded, edit cursor, bias)
    code += (position + delta) / places
    position = (position + delta) % places
    insert(position, try Char.of(try u32.of(code)))
    if cursor < encoded.size { bias = adapt_bias(delta, places, places == literal_size + 1) }
    position += 1
    places += 1
  }

  places - literal_size - 1
}

// Reads one variable-length number. Returns none if it's cut short, or overflows the RFC's 32 bits.
inline fn read_delta(digits: [u8], edit cursor: Size, bias: Int) -> u32? {
  var delta: u32 = 0, weight = 1, level = base
  loop {
    digit = Int(try digit_values[try digits.get(cursor)])
    cursor += 1
    delta = try u32.of(Int(delta) + digit * weight)
    threshold = (level - bias).clamp(min_threshold, max_threshold)
    if digit < threshold { return delta }
    weight *= base - threshold
    level += base
  }
}

const digit_values = List.filled_by(256, byte => digit_value(u8(byte)))

fn digit_value(byte: u8) -> u8? {
  match byte {
    'a'..='z' => byte - 'a'
    'A'..='Z' => byte - 'A'
    '0'..='9' => byte - '0' + 26
    else => none
  }
}

fn adapt_bias(delta: Int, places: Int, is_first: Bool) -> Int {
  var scaled = delta / if is_first { damp } else { 2 }, level = 0
  scaled += scaled / places
  while scaled > (base - min_threshold) * max_threshold / 2 {
    scaled /= base - min_threshold
    level += base
  }

  level + (base - min_threshold + 1) * scaled / (scaled + skew)
}
