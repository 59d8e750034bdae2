// Numbers as devices write them: an optional -, digits, and optionally a point and digits. They
// stay as digits, so they're exact however long they are.

// `whole` has no leading zeros and `fraction` no trailing ones. So zero has no digits, and no sign.
data Number { is_negative: Bool, whole: Str, fraction: Str }

fn parse(text: Str) -> Number? {
  (before, after) = text.trim_prefix("-").cut('.')
  if not is_digits(before) or not is_digits(after else "0") { return none }

  var whole = before, fraction = after else ""
  while whole.strip_prefix("0") is some(rest) { whole = rest }
  while fraction.strip_suffix("0") is some(rest) { fraction = rest }
  is_zero = whole.is_empty() and fraction.is_empty()
  Number { is_negative: text.starts_with("-") and not is_zero, whole, fraction }
}

fn is_digits(text: Str) -> Bool {
  not text.is_empty() and text.bytes.all(byte => byte.is_digit())
}

// Anything but a number stays as it is.
pub fn shortest_form(text: Str) -> Text {
  number = parse(text) else return text
  sign = if number.is_negative { "-" } else { "" }
  whole = if number.whole.is_empty() { "0" } else { number.whole }
  if number.fraction.is_empty() { "{sign}{whole}" } else { "{sign}{whole}.{number.fraction}" }
}

// Whether all three are numbers, and the first is strictly between the others, in either order.
pub fn is_between(middle: Str, one_end: Str, other_end: Str) -> Bool {
  (some(x), some(a), some(b)) = (parse(middle), parse(one_end), parse(other_end)) else return false
  (a.is_below(x) and x.is_below(b)) or (b.is_below(x) and x.is_below(a))
}

fn Number.is_below(self, other: Number) -> Bool {
  if @is_negative != other.is_negative { return @is_negative }
  if @is_negative { other.is_nearer_zero(self) } else { @is_nearer_zero(other) }
}

fn Number.is_nearer_zero(self, other: Number) -> Bool {
  (@whole.size, @whole, @fraction) < (other.whole.size, other.whole, other.fraction)
}
