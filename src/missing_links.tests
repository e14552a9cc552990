import ./helpers as do { Desk, desk_with_link }
import ./names { NoteId }
import ./spelling
import ./stamps { Device }

test "a link to a missing note waits for someone who knows of it to supply the note" {
  var desk = desk_with_link()
  desk.tablet(do.rewrite("j1", "[[Wasps]] [[wasps]]"))
  expect desk.read("j") == "Journal: [[Wasps#missing:~2]] [[Wasps#missing:~2]]"
  expect desk.last_texts_sent() == ["j"]

  desk.laptop(do.rewrite("j1", "[[Wasps#missing:~2]]"))
  change = each(do.create("b", "Wasps"), do.rename("a", "Wasps"))
  if each(true, false) { desk.laptop(change) } else { desk.tablet(change) }
  expect desk.read("j") == "Journal: [[Wasps]]"
  expect desk.last_texts_sent().has("j")
}

test "a link to a missing note ignores one that was made without knowing of it" {
  var desk = desk_with_link()
  desk.laptop(do.create("l", "Ideas"))
  desk.tablet(do.rewrite("j1", "[[Ideas]]"))
  expect desk.read("j") == "Journal: [[Ideas#missing:~3]]"

  desk.laptop(do.rewrite("a1", "[[Plans]]"))
  desk.tablet(do.create("p", "Plans"))
  expect desk.read("a") == "Bees: [[Plans#missing:~4]] / two"

  desk.tablet(do.create("t", "Ideas"))
  expect desk.read("j") == "Journal: [[Ideas (2)]]"
}

test "a second link to a missing note finds it, whether it arrives before or after the note" {
  var desk = Desk.new()
  desk.laptop(do.create("l", "Log", ["[[Elk]]"]))
  desk.laptop(do.create("d", "Deer"))
  desk.sync_tablet()

  is_link_first = each(true, false)
  link = do.create("t", "Tablet", ["[[elk]]"])
  if is_link_first { desk.tablet(link) }
  desk.submit("laptop", 2, each(do.create("e", "Elk"), do.rename("d", "Elk")))
  if not is_link_first { desk.tablet(link) }
  expect [desk.read("l"), desk.read("t")] == ["Log: [[Elk]]", "Tablet: [[Elk]]"]
}

test "a missing note that two devices supply stays with the first" {
  var desk = Desk.new()
  desk.laptop(do.create("l", "Log", ["[[Elk]]"]))
  desk.sync_tablet()
  desk.laptop(do.create("e", "Elk"))
  desk.tablet(do.create("t", "Elk", ["[[Elk]]"]))
  expect [desk.read("l"), desk.read("t")] == ["Log: [[Elk]]", "Elk (2): [[Elk (2)]]"]
}

test "a link joins the oldest of the missing links that its writer knew by that title" {
  var desk = Desk.new()
  for i in 0..8 { desk.laptop(do.create(NoteId("n{i}"), "Filler")) }
  desk.laptop(do.create("l", "Log", ["[[Elk]]"]))
  desk.tablet(do.create("t", "Tablet", ["[[Elk]]"]))
  desk.laptop(do.insert("t", "t1", "t2", "[[Elk]]"))
  expect desk.read("t") == "Tablet: [[Elk#missing:~11]] / [[Elk#missing:~9]]"
}

// The laptop links to the planet, while the tablet writes about the metal.
fn crossings_of_mercury(log_text: Str) -> List<Desk> {
  var start = Desk.new()
  start.laptop(do.create("l", "Log", ["[[Mercury]]"]))
  start.laptop(do.rewrite("l1", log_text))
  start.every_crossing(
    [do.create("s", "Sky", ["[[Mercury|the planet]]"])],
    [do.create("m", "Mercury"), do.rename("m", "Quicksilver")],
  )
}

test "a link that had been taken out doesn't make a device know of a later one" {
  for desk in crossings_of_mercury("nothing") {
    expect desk.read("s").starts_with("Sky: [[Mercury#missing:~")
    expect desk.read("s").ends_with("|the planet]]")
    expect desk.backlinks("m") == ""
    expect desk.past("l", 1) == "Log: [[Quicksilver]]"
  }
}

test "a missing link that both devices still showed makes one know of the other's later link" {
  for desk in crossings_of_mercury("still [[Mercury]]") {
    expect desk.read("s") == "Sky: [[Quicksilver|the planet]]"
    expect desk.backlinks("m") == "Log, Sky"
  }
}

test "a device that still showed a missing link keeps it for its own note, and not another's" {
  var desk = Desk.new()
  desk.laptop(do.create("l", "Log", ["[[Mercury]]"]))
  missing_link = desk.texts_of("l1")[0]
  desk.laptop(do.rewrite("l1", "nothing"))
  desk.sync_tablet()
  desk.tablet(do.create("m", "Mercury"))
  desk.submit("phone", 1, do.create("p", "Mercury"))
  desk.submit("phone", 1, do.create("s", "Sky", [missing_link]))
  expect desk.read("s") == "Sky: [[Mercury (2)]]"
  expect [desk.backlinks("p"), desk.backlinks("m")] == ["Sky", ""]
  expect desk.past("l", 1) == "Log: [[Mercury]]"
}

test "a revert that gives a note its old title supplies a missing link to that title" {
  var desk = Desk.new()
  desk.laptop(do.create("e", "Elk", ["antlers"]))
  desk.laptop(do.rename("e", "Deer"))
  desk.tablet(do.create("l", "Log", ["[[Elk|an elk]]"]))
  expect desk.read("l") == "Log: [[Elk#missing:~2|an elk]]"

  desk.laptop(do.revert("e", 1))
  expect desk.read("l") == "Log: [[Elk|an elk]]" and desk.backlinks("e") == "Log"
}

// How a link leaves Log, and how another comes to be written.
type Exit = rewrite | remove | delete | delete_and_restore
type Entrance = by_title | by_id | in_place | revert

test "a device that shows no link to a title never supplies one that it hasn't seen" {
  var desk = Desk.new()
  desk.laptop(do.create("l", "Log", ["[[Mercury]]"]))
  exit = each(Exit.all)
  desk.laptop(match exit {
    :rewrite => do.rewrite("l1", "nothing")
    :remove => do.remove("l1")
    :delete | :delete_and_restore => do.delete("l", ["l1"])
  })

  desk.sync_tablet()
  if exit is :delete_and_restore {
    desk.submit("phone", 1, do.split(["l1"], "p", "Saved"))
    if each(true, false) { desk.submit("phone", 1, do.remove("l1")) }
  }

  // The writer may or may not have seen the first link go.
  writer: Device = each("laptop", "watch")
  seen = each(1, 2)
  later = match each(Entrance.all) {
    :by_title => do.create("s", "Sky", ["the planet [[mercury]]"])
    :by_id => do.create("s", "Sky", ["the planet [[Mercury#missing:~1]]"])
    :in_place => do.rewrite("l1", "the planet [[Mercury#missing:~1]]")
    :revert => do.revert("l", 1)
  }

  is_link_first = each(true, false)
  naming = each(do.create("m", "Mercury"), do.rename("x", "Mercury"))
  desk.tablet(do.create("x", "Metals"))
  if not is_link_first { desk.tablet(naming) }
  desk.submit(writer, seen, later) catch :unseen_change { return }
  revision = desk.state.revision
  if is_link_first { desk.tablet(naming) }

  collection = copy desk.state.collection
  for id in collection.paragraphs.all().keys() {
    for version in collection.paragraph(id).versions {
      if version.stamp.revision == revision {
        expect spelling.spell(collection, version.content).contains("#missing:")
      }
    }
  }
}

test "correcting the title of a missing link changes the note that it waits for" {
  var desk = desk_with_link()
  desk.laptop(do.rewrite("j1", "[[Wsaps]]"))
  desk.laptop(do.rewrite("j1", "[[Wasps#missing:~2]] [[Bees#missing:~2]]"))
  desk.laptop(do.create("b", "Wasps"))
  expect desk.read("j") == "Journal: [[Wasps]] [[Bees]]"
}

test "a placeholder can't be edited, and its id can't be taken" {
  var desk = desk_with_link()
  desk.laptop(do.rewrite("j1", "[[Wasps]]"))
  expect desk.laptop(do.insert("~2", none, "new", "")) fails :unknown_note
  expect desk.laptop(do.create("~3", "Ants")) fails :id_taken
}
