// What a sheet was made from. Keeping whole texts lets a row be found again if its text changes.
import bytes { Bytes }
import ./markers
import ./sheet
import ./span { Span }

// `excerpts` has the characters that each of the source's rows shows.
pub data Source { name: Text, text: Text, excerpts: List<Span> }

// The sheet's rows are numbered in the order of the sources and their excerpts.
pub data Origin { forms: List<markers.Form>, sources: List<Source> }

Origin is Bytes { is_saved = true }

pub fn Origin.row_count(self) -> Int { @sources.sum(source => source.excerpts.size) }

// Returns the bytes to save, and the id for their sheet.
pub fn Origin.encode(self) -> (List<u8>, sheet.Id) {
  saved = bytes.encode(self)
  id = sheet.id_for(saved)
  (saved, id)
}

// Returns none if the bytes aren't those that the sheet was made with.
pub fn decode(saved: [u8], id: sheet.Id) -> Origin? {
  if sheet.id_for(saved) != id { return none }
  bytes.try_decode<Origin>(saved)
}

test "a damaged origin is refused" {
  source = Source { name: "a", text: "ok", excerpts: [Span { start: 0, end: 2 }] }
  origin = Origin { forms: markers.tei, sources: [source] }
  (saved, id) = origin.encode()
  expect decode(saved, id) == origin
  expect decode(saved.replace("ok", "og"), id) is none
}
