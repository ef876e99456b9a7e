// The sheets that one apply is given, sorted out by the texts that they have rows in.
import ./origin { Origin, Source }
import ./reading { Notation }
import ./sheet { Edited, EditedRow }

// An edited sheet, and what it was made from. Its rows are in the order of their numbers.
pub type Sheet { name: Text, pub readonly edited: Edited, pub readonly made_from: Origin }

pub data UnknownRow { number: Int }

pub UnknownRow is Shown {
  fn text(self) -> LogLine { "the sheet was made without a row {@number}" }
}

pub fn Sheet.new(name: Str, take edited: Edited, take made_from: Origin) -> Sheet {
  row_count = made_from.row_count()
  if edited.rows.first_where(row => not (1 <= row.number <= row_count)) is some(row) {
    fail UnknownRow { number: row.number }
  }

  Sheet { name, edited, made_from }
}

// One sheet's rows in one text. `first` is the number of the first that it was made with there.
pub data Part { sheet_index: Size, source: read Source, first: Int, rows: [EditedRow] }

// Whether the part has only this sheet's rows, and numbers them as the sheet does.
spec fn Part.is_from(self, given: Sheet) -> Bool {
  sources = given.made_from.sources
  (every row in @rows { given.edited.rows.has(row) }) and any index, source in sources {
    source == @source and @first == 1 + sources[..index].sum(each => each.excerpts.size)
  }
}

fn Sheet.parts(self, sheet_index: Size) -> List<Part> {
  claim every part in result { part.is_from(self) }

  rows = @edited.rows
  var parts = List<Part>(), first = 1
  for index, source in @made_from.sources {
    invariant first == 1 + @made_from.sources[..index].sum(each => each.excerpts.size)

    start = rows.partition_point(row => row.number < first)
    end = rows.partition_point(row => row.number < first + source.excerpts.size)
    parts.push(Part { sheet_index, source, first, rows: rows[start..end] })
    first += source.excerpts.size
  }

  parts
}

// Why two sheets can't be applied together.
pub data Mismatch { one: Text, other: Text, difference: Difference }

pub type Difference = markers | tei | version(name: Text)

pub Mismatch is Shown {
  fn text(self) -> LogLine {
    match @difference {
      :markers => "the sheets {@one} and {@other} were gathered with different markers"
      :tei => "only one of the sheets {@one} and {@other} was gathered with --tei"
      :version(name) => "the sheets {@one} and {@other} were made from different versions of {name}"
    }
  }
}

spec fn hide_alike(one: Notation, other: Notation) -> Bool {
  match (one, other) {
    (:markers(ours), :markers(theirs)) => every form in ours + theirs {
      ours.has(form) and theirs.has(form)
    }
    else => one == other
  }
}

fn difference_between(one: Notation, other: Notation) -> Difference? {
  claim (result is none) == hide_alike(one, other)

  match (one, other) {
    (:tei, :tei) => none
    (:markers(ours), :markers(theirs)) => {
      is_same = ours.all(form => theirs.has(form)) and theirs.all(form => ours.has(form))
      if is_same { none } else { Difference.markers }
    }
    else => Difference.tei
  }
}

// Returns the positions of the sheets, without repeats, in an order that depends only on what they
// hold. Order matters, since of two rows that read the same, the first is followed, and they may
// put a marker in different places.
fn standard_order(sheets: [Sheet]) -> List<Size> {
  var order: List<Size> = List.filled_by(sheets.size, at => at)
  order.sort_with((one, other) => sheets[one].edited < sheets[other].edited)
  order.chunks_by(at => sheets[at].edited).map(alike => alike[0])
}

fn by_text(take parts: List<Part>) -> List<List<Part>> {
  claim every text in result {
    every part in text {
      (old parts).has(part) and part.source.name == text[0].source.name
    }
  }

  parts.sorted_by(part => part.source.name[..]).group_by(part => copy part.source.name).values()
}

// `texts` has each text's parts, in the order of the texts' names.
pub type Batch { pub readonly notation: read Notation, pub readonly texts: List<List<Part>> }

pub fn Batch.new(sheets: [Sheet]) -> Batch {
  // Every row is from one of the sheets. Rows are only put together if they were read from the
  // same version of one text, with the same things hidden.
  claim if succeeds {
    every parts in result.texts {
      every part in parts {
        (any each in sheets { part.is_from(each) })
          and part.source.name == parts[0].source.name
          and part.source.text == parts[0].source.text
      }
    }
  }

  claim if succeeds {
    every each in sheets { hide_alike(result.notation, each.made_from.notation) }
  }

  order = standard_order(sheets)
  leader = sheets[order[0]]
  for each in sheets {
    if difference_between(leader.made_from.notation, each.made_from.notation) is some(difference) {
      fail Mismatch { one: leader.name, other: each.name, difference }
    }
  }

  texts = by_text(order.flat_map(at => sheets[at].parts(at)))
  for text in texts {
    if text.first_where(part => part.source.text != text[0].source.text) is some(part) {
      fail Mismatch {
        one: sheets[text[0].sheet_index].name,
        other: sheets[part.sheet_index].name,
        difference: :version(part.source.name),
      }
    }
  }

  Batch { notation: leader.made_from.notation, texts }
}
