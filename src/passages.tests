import ./reading { text_of }

// Returns the passage of the excerpt that runs from one word to another.
fn passage_in(text: Str, first: Size, last: Size) -> Text {
  chars = text.char_list()
  all = words.find(chars)
  passage = around(chars, all[first].hull(all[last]))
  text_of(chars[passage.start..passage.end])
}

const eleven = "(a b c, d e f g h i j k.)"

test "a short excerpt is widened on each side that has a word" {
  expect passage_in(eleven, 5, 5) == "c, d e f g h i"
  expect passage_in(eleven, 4, 5) == "b c, d e f g h i"
  expect passage_in(eleven, 1, 1) == "a b c, d e f g"
  expect passage_in(eleven, 10, 10) == "e f g h i j k"
  expect passage_in(eleven, 1, 7) == "b c, d e f g h"
  expect passage_in("(þá kom jarl.)", 1, 1) == "þá kom jarl"
}

fn search(text: Str, wanted: Str) -> Occurs { Index(text.char_list()).search(wanted.char_list()) }

test "whole words are compared, with what lies between them" {
  expect search("tok at, ok atall ok, at ok at", "ok at") == :once(24)
  expect search("Ok at", "ok at") == :nowhere
  expect search("ok ok ok", "ok ok") == :often
  expect search("ok, at", ", ") == :once(2)
  expect search("", "") == :once(0)
}
