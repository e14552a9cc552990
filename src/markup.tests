fn link_to(title: Title, label: Label? = none) -> Mark { :title(Titled { title, label }) }

test "a link is a title in double brackets" {
  expect parse("é [[ Bees ]][[Ants]].")
    == [:words("é "), link_to("Bees"), link_to("Ants"), :words(".")]
  expect parse("[[[Bees]]]") == [:words("["), link_to("Bees"), :words("]")]
  expect parse("[[a [[Bees]]") == [:words("[[a "), link_to("Bees")]
}

test "a link to a paragraph has its id, and needs no title" {
  expect parse("[[Bees#p1]]") == [:passage(Passage { paragraph: "p1", typed_title: "Bees" })]
  expect parse("[[#p1]]") == [:passage(Passage { paragraph: "p1", typed_title: "" })]
}

test "only a paragraph can be embedded" {
  expect parse("a![[#p1]]") == [:words("a"), :embed(Passage { paragraph: "p1", typed_title: "" })]
  expect parse("![[Bees]]") == [:words("!"), link_to("Bees")]
}

test "brackets that don't make a link are words" {
  text = each(
    "[[",
    "]]",
    "[[]]",
    "[[ ]]",
    "[[a]",
    "[[a]b]]",
    "[[a\nb]]",
    "[[a#]]",
    "[[a#b c]]",
    "[[a\nb#c]]",
    "[[#missing:~1]]",
    "[[1, 2], [3, 4]]",
  )
  expect parse(text) == [:words(text)]
}

test "a label is what follows the last bar, with its case and spaces" {
  expect parse("[[ Bees | THEY  hum ]]")
    == [:ambiguous("Bees | THEY  hum", Titled { title: "Bees", label: " THEY  hum " })]
  expect parse("[[a|b|c]]") == [:ambiguous("a|b|c", Titled { title: "a|b", label: "c" })]
  expect parse("![[#p1| ]]") == [:embed(Passage { paragraph: "p1", typed_title: "", label: " " })]
}

test "a title and its label may each have 200 bytes" {
  longest = "é".repeat(100)
  expect Title.of(longest) is some(title)
    and Label.of(longest) is some(label)
    and parse("[[{longest}|{longest}]]") == [link_to(title, label)]
}

test "brackets that don't end in a label are read as if there were no labels" {
  expect parse("[[Bees|]]") == [link_to("Bees|")]
  expect parse("[[|bees]]") == [link_to("|bees")]
  expect parse("[[a|b\n]]") == [link_to("a|b")]
  expect parse("[[a|b#p1]]") == [:passage(Passage { paragraph: "p1", typed_title: "a|b" })]
  expect parse("[[a |#p1]]") == [:passage(Passage { paragraph: "p1", typed_title: "a |" })]
  expect parse("[[a #p1]]") == [:passage(Passage { paragraph: "p1", typed_title: "a" })]
  expect parse("[[a|b #1 c#2]]") == [:words("[[a|b #1 c#2]]")]
  expect parse("[[a|b#missing:~1]]") == [:missing("~1", Titled { title: "a|b" })]

  text = "[[a#p1|{each("", "b[", "b]c", "b#", "b|c", "b\tc", "b\u{7f}", "é".repeat(100) + "x")}]]"
  expect parse(text) == [:words(text)]
}
