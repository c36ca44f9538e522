// Punycode (RFC 3492), which is how a feed spells a label that isn't ASCII.

const base = 36
const min_threshold = 1
const max_threshold = 26
const skew = 38
const first_damping = 700
const initial_bias = 72
const initial_code = 128

// Decodes what follows "xn--" in a lower-case label. Returns none if it isn't Punycode.
pub fn decode(encoded: Str) -> List<Char>? {
  if not encoded.is_ascii() { return none }
  (before, after) = encoded.cut_last('-')

  // The hyphen only ever follows some ASCII, or a name would have two encodings.
  if before.is_empty() and after is not none { return none }
  digits = after else before
  var chars = if after is none { List<Char>() } else { before.char_list() }
  var at = 0, code = initial_code, position = 0, bias = initial_bias
  while at < digits.size {
    is_first = at == 0
    delta = try read_number(digits, edit at, bias)
    slots = chars.size + 1
    bias = adapt_bias(delta, slots, is_first)
    code += (position + delta) / slots
    position = (position + delta) % slots
    chars.insert(position, try Char.of(try u32.of(code)))
    position += 1
  }

  chars
}

// Reads a number of variable length. Returns none if it's cut short or overflows 32 bits.
fn read_number(digits: Str, edit at: Int, bias: Int) -> Int? {
  var number: u32 = 0, weight = 1, level = base
  loop {
    digit = try digit_value(try digits.get(at))
    at += 1
    number = try u32.of(Int(number) + digit * weight)
    threshold = (level - bias).clamp(min_threshold, max_threshold)
    if digit < threshold { return Int(number) }
    weight *= base - threshold
    level += base
  }
}

fn digit_value(byte: u8) -> Int? {
  match byte {
    'a'..='z' => Int(byte - 'a')
    '0'..='9' => Int(byte - '0') + 26
    else => none
  }
}

fn adapt_bias(delta: Int, slots: Int, is_first: Bool) -> Int {
  var scaled = if is_first { delta / first_damping } else { delta / 2 }
  scaled += scaled / slots
  var bias = 0
  while scaled > (base - min_threshold) * max_threshold / 2 {
    scaled /= base - min_threshold
    bias += base
  }

  bias + base * scaled / (scaled + skew)
}
