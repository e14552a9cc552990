test "a link is a title in double brackets" {
  expect parse("é [[ Bees ]][[Ants]].")
    == [:words("é "), :title("Bees"), :title("Ants"), :words(".")]
  expect parse("[[[Bees]]]") == [:words("["), :title("Bees"), :words("]")]
  expect parse("[[a [[Bees]]") == [:words("[[a "), :title("Bees")]
}

test "a link to a paragraph has its id, and needs no title" {
  expect parse("[[Bees#p1]]") == [:passage(Passage { paragraph: "p1", typed_title: "Bees" })]
  expect parse("[[#p1]]") == [:passage(Passage { paragraph: "p1", typed_title: "" })]
}

test "only a paragraph can be embedded" {
  expect parse("a![[#p1]]") == [:words("a"), :embed(Passage { paragraph: "p1", typed_title: "" })]
  expect parse("![[Bees]]") == [:words("!"), :title("Bees")]
}

test "other brackets are words" {
  text = each(
    "[[",
    "]]",
    "[[]]",
    "[[ ]]",
    "[[a]",
    "[[a]b]]",
    "[[a\nb]]",
    "[[a#]]",
    "[[a#b c]]",
    "[[a\nb#c]]",
    "[[#missing:~1]]",
    "[[1, 2], [3, 4]]",
  )
  expect parse(text) == [:words(text)]
}
