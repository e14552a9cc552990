// A label comes back as it was typed. bars.tests has the titles that could be taken for one.
import ./helpers as do { Desk, desk_with_link }

test "a label stays as it was typed when its note is renamed" {
  var desk = desk_with_link()
  desk.laptop(do.rewrite("j1", "many [[bees|bees]] fly, [[Bees|THEY  hum ]], see [[bees]]"))
  desk.laptop(do.rename("a", "Apis"))
  expect desk.read("j") == "Journal: many [[Apis|bees]] fly, [[Apis|THEY  hum ]], see [[Apis]]"
  expect desk.backlinks("a") == "Journal"
}

test "a labeled link that was written offline leads to the note that was meant" {
  var desk = desk_with_link()
  desk.laptop(do.rename("a", "Apis"))
  desk.laptop(do.create("b", "Bees"))
  desk.tablet(do.create("l", "Log", ["[[Bees|the bees]] [[Any#note:a|them]]"]))
  expect desk.read("l") == "Log: [[Apis|the bees]] [[Apis|them]]"
  expect desk.backlinks("b") == ""
}

test "a label stays while its note is missing, written and deleted" {
  var desk = Desk.new()
  desk.laptop(do.create("l", "Log", ["[[Elk|an elk]]"]))
  expect desk.read("l") == "Log: [[Elk#missing:~1|an elk]]"

  desk.laptop(do.rewrite("l1", "[[Elk#missing:{each("~1", "~9")}|an elk]] ran"))
  desk.laptop(do.create("e", "Elk"))
  expect desk.read("l") == "Log: [[Elk|an elk]] ran"

  desk.laptop(do.delete("e", []))
  expect desk.read("l") == "Log: [[Elk#deleted:e|an elk]] ran"
}

test "what isn't a labeled link stays as it was typed" {
  var desk = desk_with_link()
  longest = "x".repeat(200)
  other = each("[[Bees|{longest}x]]", "[[Bees|a\nb]]", "`[[Bees|code]]`", "[[ Bees #note:no| b ]]")
  desk.laptop(do.create("l", "Log", ["[[Bees|{longest}]]", other]))
  desk.laptop(do.rename("a", "Apis"))
  expect desk.read("l") == "Log: [[Apis|{longest}]] / {other}"
}

test "a label may have a # after a space, and any other # still begins an id" {
  var desk = Desk.new()
  desk.laptop(do.create("b", "Bees", ["dance"]))
  desk.laptop(do.create("t", "Taxes"))
  desk.laptop(do.insert("t", none, "3", "due"))
  desk.laptop(do.create("p", "P(A|B)", ["Bayes"]))
  texts = ["[[Bees|hive #3]] ![[Bees#b1|fig #4]]", "[[P(A|B)#p1]] [[Bees|C#]]", "[[Bees|hive #4]]"]
  desk.laptop(do.create("l", "Log", texts))
  desk.laptop(do.rename("b", "Apis"))
  desk.laptop(do.rename("p", "Bayes"))
  expect desk.read("l")
    == "Log: [[Apis|hive #3]] ![[Apis#b1|fig #4]] / [[Bayes#p1]] [[Bees|C#]] / [[Apis|hive #4]]"
  expect desk.shown("l") == ["[[Apis|hive #3]] dance"]
  expect desk.backlinks("t") == ""
}

// Most of these would mean something in another part of a link.
const label_parts = [" #", "a1", "note:j", "missing:~2", "removed:", "Journal", " ", "!", "`", "é"]

type LabelPart = Int where 0 <= it < label_parts.size

test "whatever a label looks like, it comes back as typed, on a link to what was meant" (
  first: LabelPart,
  rest: [LabelPart?; 3],
) {
  label = label_parts[first] + rest.filter_map(part => label_parts[try part]).join("")
  form = each("[[@", "[[@#a2", "![[@#a2")
  var desk = desk_with_link()
  desk.laptop(do.rewrite("j1", "{form.replace("@", "Bees")}|{label}]]"))
  desk.laptop(do.rename("a", "Apis"))
  expect desk.read("j") == "Journal: {form.replace("@", "Apis")}|{label}]]"
}

test "a change to a label alone adds an entry, can conflict, and can be put back" {
  var desk = Desk.new()
  desk.laptop(do.create("b", "Bees"))
  desk.laptop(do.create("l", "Log", ["[[Bees|one]]"]))
  desk.sync_tablet()
  desk.laptop(do.rewrite("l1", "[[Bees|two]]"))
  desk.tablet(do.rewrite("l1", "[[Bees|Two]]"))
  expect desk.read("l") == "Log: [[Bees|two]] | [[Bees|Two]]"
  expect desk.entries("l") == ["4 tablet rewrite", "3 laptop rewrite", "2 laptop create"]

  desk.laptop(do.create("a", "Apis"))
  desk.laptop(do.merge("b", "a"))
  expect desk.past("l", 2) == "Log: [[Apis|one]]"

  desk.laptop(do.revert("l", 2))
  expect desk.read("l") == "Log: [[Apis|one]]"
}
