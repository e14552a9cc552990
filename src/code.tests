// Code between backticks comes back as it was typed.
import ./helpers as do { desk_with_link }
import ./names { Title }

test "code comes back as it was typed, and a backtick without a partner doesn't start any" {
  var desk = desk_with_link()
  start = each(
    "`x[[1]]` and `[[Bees]]`, but",
    "```\nif [[ -f x ]]; then echo `date` ![[#a1]]; fi\n```",
    "5` from",
  )
  desk.laptop(do.rewrite("j1", "{start} [[Bees]]"))
  desk.laptop(do.rename("a", "Apis"))
  expect desk.read("j") == "Journal: {start} [[Apis]]"
  expect desk.shown("j").is_empty()
}

test "a backtick in a title doesn't turn its link into code" {
  var desk = desk_with_link()
  desk.laptop(do.rewrite("j1", "5` from [[Bees]]"))
  desk.laptop(do.rename("a", "Hawai`i"))
  expect desk.read("j") == "Journal: 5` from [[Hawai`i]]"

  desk.laptop(do.rewrite("j1", "6` from [[Hawai`i]]"))
  desk.laptop(do.rename("a", "Maui"))
  expect desk.read("j") == "Journal: 6` from [[Maui]]"
  expect desk.backlinks("a") == "Journal"
}

// The parts of a text. Outside code, one reads as `linked`, with its note's title in place of "@".
table Part        | typed: Str     | linked: Str {
  tick            | "`"            | "`"
  two_ticks       | "``"           | "``"
  words           | "é [x] [[y] "  | "é [x] [[y] "
  line_break      | "\\\n\n"       | "\\\n\n"
  link            | "[[ bees ]]"   | "[[@]]"
  ticked_link     | "[[``B`]]"     | "[[@]]"
  pinned          | "[[`#note:a]]" | "[[@]]"
  passage         | "[[``#a1]]"    | "[[@#a1]]"
  embedding       | "![[#a1]]"     | "![[@#a1]]"
  labeled         | "[[bees|`B ]]" | "[[@|`B ]]"
  labeled_passage | "[[#a1|``]]"   | "[[@#a1|``]]"
}

fn Part.is_ticks(self) -> Bool { self is :tick | :two_ticks }

fn expected_text(parts: [Part]) -> Text {
  groups = parts.chunks_by(part => part.is_ticks()).list()
  typed = groups.map(group => group.map(part => part.typed).join(""))
  var text = "", code_end = -1
  for i, group in groups {
    if i > code_end and group[0].is_ticks() and typed[i + 1..].find(typed[i]) is some(offset) {
      code_end = i + 1 + offset
    }

    for part in group {
      text.add(if i <= code_end { part.typed } else { part.linked })
    }
  }

  text
}

test "through renames and rewrites, code stays as typed and every other link stays a link" (
  parts: List<Part>,
) {
  var desk = desk_with_link()
  desk.laptop(do.create("e", "Embedder", ["![[#j1]]"]))
  desk.laptop(do.rename("a", "``B`"))
  desk.laptop(do.rewrite("j1", parts.map(part => part.typed).join("")))

  expected = expected_text(parts)
  titles: List<Title> = ["`", "a``b", "`c`", "Maui"]
  for title in titles {
    desk.laptop(do.rename("a", title))
    text = expected.replace("@", title)
    expect desk.read("j") == "Journal: {text}"
    expect desk.shown("j").size == if expected.contains("![[@") { 1 } else { 0 }
    expect desk.shown("e") == [expected.replace("![[@#a1]]", "one").replace("@", title)]
    expect desk.backlinks("a") == if expected.has('@') { "Journal" } else { "" }
    desk.laptop(do.rewrite("j1", text))
  }
}
