// Writes each unbroken stretch of markup as | if it ends a word, and otherwise as ·.
fn outline(contents: Str) -> Text {
  source = "<hi>{contents}</hi>"
  markup = read(source).markup
  var text = "", first = 0
  for at, each in markup {
    next_start = markup.get(at + 1)?.span.start else source.size
    if next_start == each.span.end and at + 1 < markup.size { continue }
    text += if ends_word(markup[first..at + 1]) { "|" } else { "·" }
    text += source[each.span.end..next_start]
    first = at + 1
  }

  text.trim_prefix("·").trim_suffix("·")
}

test "some elements are hidden whole, and nothing inside them has any effect" {
  name = each("teiHeader", "note", "del", "am", "tei:note")
  expect outline("a<{name}>b<p>c</p><{name}>d</{name}>e</{name}>f") == "a·f"
  expect outline("a- <{name}><lb break='no'/></{name}> b<{name}/>c") == "a- · b·c"
}

test "others are only hidden directly inside a choice" {
  name = each("abbr", "sic", "orig")
  expect outline("a<x:choice><reg>b</reg><{name}>c</{name}></x:choice>d") == "a·b·d"
  expect outline("a<{name}>b</{name}>c") == "a|b|c"
  expect outline("a<choice><hi><{name}>b</{name}></hi></choice>c") == "a|b|c"
}

test "a tag ends a word unless it's one of those that stand inside words" {
  for name in "ex hi c g add supplied unclear subst choice expan corr reg tei:ex".words() {
    expect outline("a<{name}>b</{name}>c<{name}/>d") == "a·b·c·d"
  }

  for name in "w p lb lbl Hi hi:w notes".words() {
    expect outline("a<{name}>b</{name}>c<{name}/>d") == "a|b|c|d"
  }

  expect outline("a<!-- <p> -->b<?p?>c<![CDATA[d]]>e") == "a·b·c·e"
}

test "a break inside a word hides the white space around it, and a hyphen before" {
  tag = each("<lb break='no'/>", "<cb break = \"n&#111;\"></cb>", "<t:pb n='1' break='no'/>")
  expect outline("a \r\n\t{tag} \nb") == "a·b"
  expect outline("a<pc>-</pc>\n<pb/> <note>n</note> {tag} <w> b</w>") == "a·b|"
  expect outline("a&#45;&#10;{tag}&#32;b") == "a·b"
  expect outline("a -{tag}b") == "a ·b"
  expect outline("a--{tag}{tag}-b") == "a-·-b"
  expect outline("a{tag}b- <lb/>c") == "a·b- |c"
}

test "no other tag does" {
  tag = each("<lb/>", "<lb break='yes'/>", "<lb x:break='no'/>", "<p break='no'/>")
  expect outline("a- {tag} b") == "a- | b"
}

test "an entity may be hidden, but not shown" {
  expect read("<!DOCTYPE a><a b='&e;'><note>&e;</note></a>").markup.size == 4
  _ = read("<!DOCTYPE a>\n<a>&e;</a>") catch e {
    expect (e.line, e.message) == (2, "&e; can't be shown")
    return
  }

  panic("the entity was shown")
}

test "a declaration may name another encoding" {
  expect read(each("<a/>", "<?xml version='1.0' encoding='utf-8'?><a/>")).is_utf8
  expect not read("<?xml version='1.0' encoding='US-ASCII'?><a/>").is_utf8
}
