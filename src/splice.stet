// The one place where a source's new bytes are put together.
import ./span { Span }

pub data Splice { span: Span, bytes: List<u8> }

spec fn growth(splices: [Splice]) -> Int {
  splices.sum(each => each.bytes.size - (each.span.end - each.span.start))
}

// Gap number `gap` is the bytes between that splice and the one before it.
spec fn gap_start(splices: [Splice], gap: Int) -> Int {
  if gap == 0 { 0 } else { splices[gap - 1].span.end }
}

// Whether `made` has the bytes of a splice and of the gap before it, moved only by earlier splices.
spec fn has_piece(made: [u8], source: [u8], splices: [Splice], index: Int) -> Bool {
  shift = growth(splices[..index])
  from = gap_start(splices, index)
  each = splices[index]
  end = each.span.start + shift + each.bytes.size
  0 <= from + shift
    and from <= each.span.start <= source.size
    and end <= made.size
    and made[from + shift..end] == source[from..each.span.start] + each.bytes
}

// Whether every byte outside the splices is kept, in order, and nothing is added but their bytes.
pub spec fn is_spliced(made: [u8], source: [u8], splices: [Splice]) -> Bool {
  rest = gap_start(splices, splices.size)
  made.size == source.size + growth(splices)
    and (every index in 0..splices.size { has_piece(made, source, splices, index) })
    and rest <= source.size
    and made.ends_with(source[rest..])
}

// The splices have to be in order, and not overlap.
pub fn apply(source: [u8], splices: [Splice]) -> List<u8> {
  claim is_spliced(result, source, splices)

  // With no edits, nothing changes.
  claim if splices.is_empty() { result == source }

  var made = List<u8>(), at: Size = 0
  for done, each in splices {
    invariant at == gap_start(splices, done) and made.size == at + growth(splices[..done])
    invariant every index in 0..done { has_piece(made, source, splices, index) }

    made.extend(source[at..each.span.start])
    made.extend(each.bytes)
    at = each.span.end
  }

  made.extend(source[at..])
  made
}
