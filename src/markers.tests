fn found(source: Str, forms: [Form] = default_forms) -> Text {
  find(source, forms).map(span => source[span.start..span.end]).join(" ")
}

test "TEI milestones are markers, and other tags aren't" {
  expect found(`<pb n="1r"/><lb/>kon<lb n="2"/>ungr`) == `<pb n="1r"/> <lb/> <lb n="2"/>`
  expect found("<lb\n  n='3'/>") == "<lb\n  n='3'/>"
  expect found("<lbl>a</lbl> <gap/>") == ""
}

test "an opening that's never closed hides nothing" {
  expect found("a <lb b <lb/> c <lb") == "<lb/>"
  expect found("⟦ a ⟦1—2⟧", ["⟦*⟧"]) == "⟦1—2⟧"
}

test "other forms" {
  expect found("a|b||c", ["|", "||"]) == "| ||"
  expect found("a|1|b|2|c", ["|*|"]) == "|1| |2|"
}

test "a form needs text on both sides of its star" {
  expect Form.of(each("", "*", "[*", "*]", "[*-*]")) is none
}
