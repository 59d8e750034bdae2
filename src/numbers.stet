// Numbers as devices write them: an optional -, digits, and optionally a point and digits. They
// stay as digits, so they're exact however long they are.

spec fn sign_size(text: [u8]) -> Int {
  if text.first() == '-' { 1 } else { 0 }
}

pub spec fn is_number(text: [u8]) -> Bool {
  point = text.find_or_end('.')
  sign_size(text) < point
    and point != text.size - 1
    and every at in sign_size(text)..text.size { at == point or text[at] is '0'..='9' }
}

// The digit that counts 10 to this power, which is 0 if it isn't written.
pub spec fn digit_at(text: [u8], power: Int) -> u8 {
  point = text.find_or_end('.')
  at = if power >= 0 { point - 1 - power } else { point - power }
  if sign_size(text) <= at < text.size { text[at] } else { '0' }
}

pub spec fn is_below_zero(text: [u8]) -> Bool {
  sign_size(text) == 1 and any power: Int { digit_at(text, power) != '0' }
}

pub spec fn are_equal(a: [u8], b: [u8]) -> Bool {
  is_below_zero(a) == is_below_zero(b)
    and every power: Int { digit_at(a, power) == digit_at(b, power) }
}

// Whether it has no zero that could be left out, and no sign unless it's below zero.
pub spec fn is_shortest(text: [u8]) -> Bool {
  point = text.find_or_end('.')
  highest = point - sign_size(text) - 1
  is_number(text)
    and (highest == 0 or digit_at(text, highest) != '0')
    and (point == text.size or digit_at(text, point + 1 - text.size) != '0')
    and (sign_size(text) == 0 or is_below_zero(text))
}

proof fn shortest_is_unique(a: [u8], b: [u8]) {
  require is_shortest(a), is_shortest(b), are_equal(a, b), a.size <= 1 << 56, b.size <= 1 << 56
  claim a == b

  spec point = a.find_or_end('.')

  // Neither has a digit to spare, so their signs, points and ends line up.
  prove sign_size(a) == sign_size(b) and point == b.find_or_end('.') and a.size == b.size
  prove every at in 0..a.size { a[at] == b[at] } by {
    spec power = if at < point { point - 1 - at } else { point - at }
    prove digit_at(a, power) == digit_at(b, power)
  }
}

// Two spellings of a number have one shortest form, and different numbers never have.
pub proof fn one_form_for_each_number(a: Str, b: Str) {
  require is_number(a), is_number(b)
  claim (shortest_form(a) == shortest_form(b)) == are_equal(a, b)

  if are_equal(a, b) { shortest_is_unique(shortest_form(a), shortest_form(b)) }
}

// `whole` has no leading zeros and `fraction` no trailing ones. So zero has no digits, and no sign.
data Number { is_negative: Bool, whole: Str, fraction: Str }

spec fn Number.digit_at(self, power: Int) -> u8 {
  (if power >= 0 { @whole.get(@whole.size - 1 - power) } else { @fraction.get(-1 - power) })
    else '0'
}

spec fn Number.is_trimmed(self) -> Bool {
  (every byte in @whole.bytes { byte is '0'..='9' })
    and (every byte in @fraction.bytes { byte is '0'..='9' })
    and @whole.bytes.first() != '0'
    and @fraction.bytes.last() != '0'
}

fn parse(text: Str) -> Number? {
  claim (result is not none) == is_number(text)
  claim if result is some(number) { number.is_trimmed() }
  claim if result is some(number) {
    every power: Int { number.digit_at(power) == digit_at(text, power) }
  }

  claim if result is some(number) { number.is_negative == is_below_zero(text) }

  (before, after) = text.trim_prefix("-").cut('.')
  if not is_digits(before) or not is_digits(after else "0") { return none }

  var whole = before, fraction = after else ""
  while whole.strip_prefix("0") is some(rest) { whole = rest }
  while fraction.strip_suffix("0") is some(rest) { fraction = rest }
  is_zero = whole.is_empty() and fraction.is_empty()
  Number { is_negative: text.starts_with("-") and not is_zero, whole, fraction }
}

fn is_digits(text: Str) -> Bool {
  not text.is_empty() and text.bytes.all(byte => byte.is_digit())
}

// Anything but a number stays as it is.
pub fn shortest_form(text: Str) -> Text {
  claim if is_number(text) {
    is_shortest(result) and are_equal(result, text)
  } else {
    result == text
  }

  number = parse(text) else return text
  sign = if number.is_negative { "-" } else { "" }
  whole = if number.whole.is_empty() { "0" } else { number.whole }
  if number.fraction.is_empty() { "{sign}{whole}" } else { "{sign}{whole}.{number.fraction}" }
}

// Whether all three are numbers, and the first is strictly between the others, in either order.
pub fn is_between(middle: Str, one_end: Str, other_end: Str) -> Bool {
  (some(x), some(a), some(b)) = (parse(middle), parse(one_end), parse(other_end)) else return false
  (a.is_below(x) and x.is_below(b)) or (b.is_below(x) and x.is_below(a))
}

fn Number.is_below(self, other: Number) -> Bool {
  if @is_negative != other.is_negative { return @is_negative }
  if @is_negative { other.is_nearer_zero(self) } else { @is_nearer_zero(other) }
}

fn Number.is_nearer_zero(self, other: Number) -> Bool {
  (@whole.size, @whole, @fraction) < (other.whole.size, other.whole, other.fraction)
}
