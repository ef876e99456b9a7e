// Returns the line of the document's flaw, if it has one.
fn flaw_in(source: Str) -> Int? {
  parse(source, (_, _) => {}) catch e { return e.line }
  none
}

fn pieces(source: Str) -> Text {
  var found = List<Text>()
  parse(source, (piece, bytes) => found.push(match piece {
    :char(each) => "{each}"
    :entity(name) => "entity:{name}"
    :start(name, attributes) => "start:{name}{attributes.map(each => "@{each.written}").join("")}"
    :end(name) => "end:{name}"
    :encoding(name) => "encoding:{name}"
    :other => copy source[bytes.start..bytes.end]
  }))

  found.join(" ")
}

test "a document is cut into pieces" {
  expect pieces(`<a n="1>2" m = '"'>þ&amp;&#254;&#xDE;<b/></a >`)
    == `start:a@1>2@" þ & þ Þ start:b end:b end:a`
  expect pieces(`<?xml version="1.0" encoding='x'?><a><!--<b>--><?p <b>?><![CDATA[<b>]]]></a>`)
    == `encoding:x start:a <!--<b>--> <?p <b>?> <![CDATA[<b>]]]> end:a`
}

test "a DOCTYPE ends at its own >" {
  doctype = `<!DOCTYPE a SYSTEM "[>" [<!-- it's ]> --><?p "]> ?><!ENTITY e "]>'">]>`
  expect pieces("{doctype}<a>&e;</a>") == "{doctype} start:a entity:e end:a"
}

test "these are well-formed" {
  expect flaw_in(
    each(
      "\u{feff}<?xml version='1.0' standalone='no' ?>\r\n<a/>\n<!---->\n",
      "<?xml-model href='a'?><x:þ·-1 _='&lt;'>]] > ]]&gt; &#x0000041;\u{7f}</x:þ·-1\n>",
      "<!DOCTYPE a><a b='&e;'><?p?></a>",
    )
  ) is none
}

const flawed_contents = """
  <b></a></b> | </b> | <b | < b/> | <1/> | <b/ > | <b c/> | <b c=d/> | <b c='<'/> | <b c='&'/>
  <b c='1'd='2'/> | <b c='1' c='2'/> | <b c='&e;'/> | <b></b c='1'> | & | &; | &amp | &e; | &#;
  &#0; | &#X41; | &#+65; | &#xD800; | &#xFFFE; | &#x110000; | &#99999999999999999999999; | ]]>
  \u{1} | \u{ffff} | <!--\u{0}--> | <!-- -- --> | <!-- ---> | <!-- | <![CDATA[ | <?p | <??>
  <?XML ?> | <?xml version='1.0'?> | <!DOCTYPE a>
  """

const flawed_documents = """
  a | <a> | <a/>b | b<a/> | <a/><a/> | <a/>&#32; | <a/></a> | <![CDATA[]]><a/> | <a/><!DOCTYPE a>
  <!DOCTYPE a><!DOCTYPE a><a/> | <!DOCTYPE a [><a/> | <!DOCTYPE><a/> | <?xml?><a/> | <!---->
  <?p?><?xml version='1.0'?><a/> | <?xml version='2'?><a/> | <?xml encoding='a' version='1.0'?><a/>
  <?xml version='1.0' standalone='maybe'?><a/>
  """

fn cases(listed: Str) -> List<Str> {
  listed.lines().flat_map(line => line.split_text(" | ").list())
}

test "a flaw inside the root is found, on its line" {
  expect flaw_in("<a>\n{each(cases(flawed_contents))}</a>") == 2
}

test "a document is one root, with only asides around it" {
  expect flaw_in(each(cases(flawed_documents))) == 1
  expect flaw_in("") == 1
}

test "an attribute's value may be written with references" {
  expect Attribute { name: "a", written: each("no", "n&#111;") }.has_value("no")
  expect not Attribute { name: "a", written: each("", "n", "not", "&no;") }.has_value("no")
}

test "the pieces follow one another, whatever the document" (text: Text) {
  source = "<a>{text}</a>"
  var at = 0
  parse(source, (_, bytes) => {
    expect bytes.start == at
    at = bytes.end
  }) catch _ {
    return
  }

  expect at == source.size
}
