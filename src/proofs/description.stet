// Which bits a description's tokens have.

part of description

spec fn digits_of(number: Int) -> Int {
  if 0 <= number < 1 << 40 { number.bit_width() } else { 0 }
}

spec fn gamma(number: Int) -> [Bool] {
  field(0, digits_of(number) - 1) + field(number, digits_of(number))
}

spec fn skip_bits(code: [Entry], gap: Int) -> [Bool] {
  if gap > 0 { word_bits(code, skip_token) + gamma(gap) } else { [] }
}

proof fn rotation_places(gap: Size, lead: Int) {
  require 0 < gap < 1 << 32, 0 <= lead, lead + 2 * gap.bit_width() - 1 <= max_put

  spec digits = gap.bit_width()
  claim u64(gap).rotate_right(lead + 2 * digits - 1)
    == (at_top(0, digits - 1) | (at_top(gap, digits) >> (digits - 1))) >> lead by bits
}

proof fn skip_is_at_top(code: [Entry], gap: Size) {
  spec skip = word_for(code, skip_token)

  require is_code(code), 0 < gap < 1 << 32, length_of(skip) + digits_in(gap) <= max_put

  claim skip_bits(code, gap).size == length_of(skip) + digits_in(gap)
  claim has_at_top(
    pattern_of(skip) | u64(gap).rotate_right(length_of(skip) + digits_in(gap)),
    skip_bits(code, gap),
    64,
  )

  spec digits = gap.bit_width()
  spec number = at_top(0, digits - 1) | (at_top(gap, digits) >> (digits - 1))
  word_has_bits(code, skip_token)
  field_is_at_top(0, digits - 1)
  field_is_at_top(gap, digits)
  tops_join(at_top(0, digits - 1), field(0, digits - 1), at_top(gap, digits), field(gap, digits))
  tops_join(pattern_of(skip), word_bits(code, skip_token), number, gamma(gap))
  rotation_places(gap, length_of(skip))
}
