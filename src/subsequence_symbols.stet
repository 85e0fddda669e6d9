// Why the search may work on symbols in place of payloads.
part of subsequence

spec fn as_symbols(payloads: [Text], symbols: Map<Text, Symbol>) -> [Symbol] {
  payloads.filter_map(payload => symbols.get(payload))
}

proof fn last_symbol(payloads: [Text], symbols: Map<Text, Symbol>) {
  require payloads.size > 0

  spec (whole, shorter) =
    (as_symbols(payloads, symbols), as_symbols(textbook.all_but_last(payloads), symbols))
  claim if symbols.get(payloads[payloads.size - 1]) is some(symbol) {
    whole.size > 0 and whole[whole.size - 1] == symbol and textbook.all_but_last(whole) == shorter
  } else {
    whole == shorter
  }
}

proof fn to_symbols(part: [Text], whole: [Text], symbols: Map<Text, Symbol>) {
  require is_subsequence(part, whole)
  claim is_subsequence(as_symbols(part, symbols), as_symbols(whole, symbols))
  claim if whole.all(payload => symbols.has(payload)) {
    as_symbols(part, symbols).size == part.size
  }

  decreases whole.size

  if part.size == 0 { return }
  last_symbol(whole, symbols)
  if is_subsequence(part, textbook.all_but_last(whole)) {
    to_symbols(part, textbook.all_but_last(whole), symbols)
  } else {
    to_symbols(textbook.all_but_last(part), textbook.all_but_last(whole), symbols)
  }
}

// Whether each payload's symbol is its index in `payloads`.
spec fn indexes(symbols: Map<Text, Symbol>, payloads: [Text]) -> Bool {
  every payload, symbol in symbols { symbol < payloads.size and payloads[symbol] == payload }
}

proof fn from_symbols(
  found: [Symbol],
  part: [Text],
  whole: [Text],
  symbols: Map<Text, Symbol>,
  payloads: [Text],
) {
  require is_subsequence(found, as_symbols(whole, symbols)), indexes(symbols, payloads)
  require part.size == found.size
  require every i in 0..found.size { found[i] < payloads.size and part[i] == payloads[found[i]] }
  claim is_subsequence(part, whole)
  decreases whole.size

  if found.size == 0 { return }
  last_symbol(whole, symbols)
  shorter = textbook.all_but_last(whole)
  if is_subsequence(found, as_symbols(shorter, symbols)) {
    from_symbols(found, part, shorter, symbols, payloads)
  } else {
    from_symbols(
      textbook.all_but_last(found),
      textbook.all_but_last(part),
      shorter,
      symbols,
      payloads,
    )
  }
}
