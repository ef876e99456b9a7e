// What a sheet was made from. Keeping whole texts lets a row be found again if its text changes.
import bytes { Bytes }
import ./markers
import ./reading { Notation }
import ./sheet
import ./span { Span }

// `excerpts` has the characters that each of the source's rows shows.
pub data Source { name: Text, text: Text, excerpts: List<Span> }

// The sheet's rows are numbered in the order of the sources and their excerpts.
pub data Origin { notation: Notation, sources: List<Source> }

// How an origin is saved. A sheet's numbers come from these bytes, so even an optional field would
// change them all. That's why TEI has a record of its own.
data MarkedRecord { forms: List<markers.Form>, sources: List<Source> }
data TeiRecord { transcriptions: List<Source> }

MarkedRecord is Bytes { is_saved = true }
TeiRecord is Bytes { is_saved = true }

pub fn Origin.row_count(self) -> Int { @sources.sum(source => source.excerpts.size) }

// Returns the bytes to save, and the id for their sheet.
pub fn Origin.encode(self) -> (List<u8>, sheet.Id) {
  saved = match @notation {
    :markers(forms) => bytes.encode(MarkedRecord { forms, sources: @sources })
    :tei => bytes.encode(TeiRecord { transcriptions: @sources })
  }

  id = sheet.id_for(saved)
  (saved, id)
}

// Returns none if the bytes aren't those that the sheet was made with.
pub fn decode(saved: [u8], id: sheet.Id) -> Origin? {
  if sheet.id_for(saved) != id { return none }
  if bytes.try_decode<MarkedRecord>(saved) is some(record) {
    return Origin { notation: :markers(record.forms), sources: record.sources }
  }

  record = try bytes.try_decode<TeiRecord>(saved)
  Origin { notation: :tei, sources: record.transcriptions }
}

test "a damaged origin is refused" {
  source = Source { name: "a", text: "ok", excerpts: [Span { start: 0, end: 2 }] }
  origin = Origin {
    notation: each(Notation.markers(markers.default_forms), Notation.tei),
    sources: [source],
  }

  (saved, id) = origin.encode()
  expect decode(saved, id) == origin
  expect decode(saved.replace("ok", "og"), id) is none
}
