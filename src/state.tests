import ./helpers as do { Desk }
import ./names { NoteId, Title }

fn Desk.restart(edit self) { @state.start() }

fn Desk.admit(edit self, device: Device, seen: Revision) -> Bool { @state.admit(device, seen) }

// The server has started on a backup of revision 1. The tablet had reached revision 3.
fn restored_desk(backup_knows_tablet: Bool = true) -> Desk {
  var desk = Desk.new()
  for _ in 0..each(0, 1, 2) { desk.restart() }  // With 0, the backup is older than visits.
  expect desk.admit("laptop", 0)
  if backup_knows_tablet { expect desk.admit("tablet", 0) }
  desk.laptop(do.create("a", "Bees", ["backed up"]))

  desk.restart()
  expect desk.admit("laptop", 1)
  desk
}

test "a device that has a lost revision is turned away, however far the server has got" {
  backup_knows_tablet = each(true, false)
  var desk = restored_desk(backup_knows_tablet)
  for _ in 0..each(0..5) { desk.laptop(do.rewrite("a1", "laptop's")) }
  if each(true, false) { desk.restart() }
  expect not desk.admit("tablet", 3)
  expect not desk.admit("tablet", 3)
  expect desk.admit("tablet", if backup_knows_tablet { each(0, 1) } else { 0 })
}

test "an edit that was made on a lost revision is refused, even once its device has started again" {
  var desk = restored_desk()
  for _ in 0..each(1..5) { desk.laptop(do.rewrite("a1", "laptop's")) }
  expect not desk.admit("tablet", 3)
  expect desk.admit("tablet", 0)
  desk.laptop(do.create("b", "Ants"))
  expect desk.submit("tablet", each(2, 3), do.rewrite("a1", "tablet's")) fails :unknown_revision

  desk.submit("tablet", 0, do.rewrite("a1", "tablet's"))
  expect desk.read("a") == "Bees: laptop's | tablet's"
}

test "a missing link that was lost in a restore doesn't go to the note that gets its id" {
  var desk = Desk.new()
  desk.laptop(do.create("a", "Bees", ["backed up"]))
  var lost = copy desk
  lost.laptop(do.rewrite("a1", "[[Wasps]]"))
  expect lost.read("a") == "Bees: [[Wasps#missing:~1]]"

  desk.laptop(do.insert("a", "a1", "a2", "[[Taxes]]"))
  desk.laptop(do.create("b", "Taxes"))
  desk.submit("tablet", 0, do.create("t", "Tablet", ["[[Wasps#missing:~1]] sting"]))
  expect desk.read("t") == "Tablet: [[Wasps#missing:~4]] sting"
}

table Topic | title: Title {
  elk       | "Elk"
  moss      | "Moss"
  taxes     | "Taxes"
  wasps     | "Wasps"
}

type Step = link_to(Topic) | write_up(Topic)

// No step changes a title, so a link that comes to read as another one has switched.
fn Desk.follow(edit self, steps: [Step]) {
  for step in steps {
    match step {
      :link_to(topic) => {
        id = ParagraphId("p{@state.revision}")
        @laptop(do.insert("log", none, id, "[[{topic.title}]]"))
      }
      :write_up(topic) => {
        id = NoteId(topic.name)
        if not @state.collection.notes.has(id) { @laptop(do.create(id, topic.title)) }
      }
    }
  }
}

fn linked_titles(text: Str) -> List<Text> {
  text.split_text("[[").list()[1..].map(link => Text(link.cut(']').0.cut('#').0))
}

test "links that are sent again after a restore keep their titles, whatever has happened since" (
  backed_up: [Step; 2],
  lost: [Step; 4],
  since: [Step; 4],
) {
  var desk = Desk.new()
  desk.laptop(do.create("log", "Log"))
  desk.follow(backed_up)
  var before_restore = copy desk
  before_restore.follow(lost)
  text = before_restore.read("log")

  desk.follow(since)
  desk.submit("tablet", 0, do.create("t", "Tablet", [text]))
  expect linked_titles(desk.read("t")) == linked_titles(text)

  links = desk.state.collection.paragraph("t1").pieces().count(piece => piece is :link(_))
  expect links == linked_titles(text).size
}

test "a device that stays offline through restarts is still believed" {
  var desk = restored_desk()
  expect desk.admit("tablet", 1)
  desk.laptop(do.rewrite("a1", "seen"))
  desk.sync_tablet()
  for title in ["Apis", "Honeybees"] {
    desk.restart()
    expect desk.admit("laptop", desk.state.revision)
    desk.laptop(do.rename("a", title))
  }

  expect desk.admit("tablet", 2)
  desk.tablet(do.rewrite("a1", "[[Bees]]"))
  expect desk.read("a") == "Honeybees: [[Honeybees]]"
  expect desk.state.revision == 5
}

test "an absurd revision doesn't use up the numbers" {
  var desk = restored_desk()
  expect not desk.admit("tablet", each(1 << 48, Int.max_value()))
  expect desk.state.revision == 1
}
