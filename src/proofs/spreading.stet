// Why a word's entries fit in their table, and keep clear of the links.

part of lookup

// If this symbol's word is too long for the root, it has a link that's wide enough for the rest.
spec fn is_linked(root: [Entry], root_bits: Int, code: Code, symbol: Int) -> Bool {
  require 0 <= symbol < code.lengths.size

  rest = code.lengths[symbol] - root_bits
  rest <= 0
    or (root.get(Int(code.patterns[symbol]) >> rest) is some(link) and link.link_bits >= rest)
}

spec fn is_spread_to(pattern: Int, spare_bits: Int, index: Int) -> Bool {
  spare_bits >= 0 and pattern << spare_bits <= index < (pattern + 1) << spare_bits
}

proof fn spread_fits(pattern: Int, length: Int, width: Int) {
  require 0 <= length <= width <= 32, 0 <= pattern < 1 << length
  claim (pattern + 1) << (width - length) <= 1 << width
}

proof fn stem_is_elsewhere(short: Int, short_length: Int, long: Int, long_length: Int, width: Int) {
  require 0 <= short_length <= width <= long_length <= 32, short >= 0, long >= 0
  require not begins(short, short_length, long, long_length)
  claim not is_spread_to(short, width - short_length, long >> (long_length - width))

  prove (long >> (long_length - width)) >> (width - short_length)
    == long >> (long_length - short_length)
}
