// The exact text for a value in each style, which the code is proved to write, and the lemmas that
// say that a reader gets the same value back. Nothing here runs.
import ./fraction { Ratio, ratio_of }
import ./reading
import ./whole { magnitude }

pub spec fn plain(value: Ratio) -> [u8] {
  opaque
  Ratio { top, bottom } = value.reduced()
  if bottom == 1 { signed_decimal(top) } else { signed_decimal(top) + "/" + signed_decimal(bottom) }
}

pub spec fn bracketed(value: Ratio) -> [u8] {
  opaque
  if value.sign() < 0 or value.to_whole() is none { "(" + plain(value) + ")" } else { plain(value) }
}

// A plain blank reads as its exact value, in lowest terms.
pub proof fn plain_is_exact(value: Ratio) {
  require value.bottom != 0
  claim reading.signed(plain(value)) == value.reduced()
  claim reading.number(plain(value)) == value.reduced()

  Ratio { top, bottom } = value.reduced()
  above = decimal(magnitude(top))
  below = decimal(bottom)
  decimal_back(magnitude(top))
  decimal_back(bottom)
  size = if bottom == 1 { above } else { above + "/" + below }
  prove reading.are_digits(above) and reading.are_digits(below)
  if bottom != 1 { fraction_reads(above, below) }
  prove reading.unsigned(size) == Ratio { top: magnitude(top), bottom }
  prove plain(value) == if top < 0 { "-" + size } else { size }
  signed_reads(size)
}

// So does a bracketed one.
pub proof fn bracketed_is_exact(value: Ratio) {
  require value.bottom != 0
  claim reading.number(bracketed(value)) == value.reduced()

  plain_is_exact(value)
  text = "(" + plain(value) + ")"
  prove text[1..text.size - 1] == plain(value)
}

proof fn fraction_reads(above: [u8], below: [u8]) {
  require reading.are_digits(above), reading.are_digits(below)
  claim reading.unsigned(above + "/" + below)
    == Ratio { top: value_of_digits(above, 10), bottom: value_of_digits(below, 10) }

  prove (above + "/" + below).cut('/') == (above, some(below))
}

proof fn signed_reads(size: [u8]) {
  require size.size > 0, '0' <= size[0] <= '9'
  claim reading.signed(size) == reading.unsigned(size)
    and reading.number(size) == reading.signed(size)
  claim if reading.unsigned(size) is some(read) { reading.signed("-" + size) == read.negated() }
  claim reading.number("-" + size) == reading.signed("-" + size)

  prove ("-" + size)[1..] == size
}
