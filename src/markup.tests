test "a link is a title in double brackets" {
  expect parse("é [[ Bees ]][[Ants]].")
    == [:words("é "), :title("Bees"), :title("Ants"), :words(".")]
  expect parse("[[[Bees]]]") == [:words("["), :title("Bees"), :words("]")]
  expect parse("[[a [[Bees]]") == [:words("[[a "), :title("Bees")]
}

test "other brackets are words" {
  text = each("[[", "]]", "[[]]", "[[ ]]", "[[a]", "[[a]b]]", "[[a\nb]]", "[[1, 2], [3, 4]]")
  expect parse(text) == [:words(text)]
}
