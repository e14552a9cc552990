// The server starts again, on a backup or on another copy of its data.
import clock { FakeRandom }
import random
import ./helpers as do { Desk }
import ./names { NoteId, ParagraphId, Title }
import ./stamps { Device, Revision }
import ./visits

// The server has started on a backup of revision 1. The tablet had reached revision 3. With a
// `skip` of 0, which is what earlier releases had, new edits get the numbers of the lost ones.
fn restored_desk(skip: Size = 0, backup_knows_tablet: Bool = true) -> Desk {
  var desk = Desk.new()
  for _ in 0..each(0, 1, 2) { desk.start(0) }  // With 0, the backup is older than visits.
  expect desk.admit("laptop", 0)
  if backup_knows_tablet { expect desk.admit("tablet", 0) }
  desk.laptop(do.create("a", "Bees", ["backed up"]))

  desk.start(skip)
  expect desk.admit("laptop", 1)
  desk
}

test "a device that has a lost revision is turned away, however far the server has got" {
  backup_knows_tablet = each(true, false)
  var desk = restored_desk(each(0, 1000), backup_knows_tablet)
  for _ in 0..each(0..5) { desk.laptop(do.rewrite("a1", "laptop's")) }
  if each(true, false) { desk.restart() }
  expect not desk.admit("tablet", 3)
  expect not desk.admit("tablet", 3)
  expect desk.admit("tablet", if backup_knows_tablet { each(0, 1) } else { 0 })
}

test "an edit that was made on a lost revision is refused, even once its device has started again" {
  var desk = restored_desk(skip: 1000)
  for _ in 0..each(1..5) { desk.laptop(do.rewrite("a1", "laptop's")) }
  expect not desk.admit("tablet", 3)
  expect desk.admit("tablet", 0)
  desk.laptop(do.create("b", "Ants"))
  expect desk.submit("tablet", each(2, 3), do.rewrite("a1", "tablet's")) fails :unknown_revision

  desk.submit("tablet", 0, do.rewrite("a1", "tablet's"))
  expect desk.read("a") == "Bees: laptop's | tablet's"
}

test "a missing link that was lost in a restore doesn't go to the note that gets its id" {
  var desk = Desk.new()
  desk.laptop(do.create("a", "Bees", ["backed up"]))
  var lost = copy desk
  lost.laptop(do.rewrite("a1", "[[Wasps]]"))
  expect lost.read("a") == "Bees: [[Wasps#missing:~1]]"

  desk.laptop(do.insert("a", "a1", "a2", "[[Taxes]]"))
  desk.laptop(do.create("b", "Taxes"))
  desk.submit("tablet", 0, do.create("t", "Tablet", ["[[Wasps#missing:~1]] sting"]))
  expect desk.read("t") == "Tablet: [[Wasps#missing:~4]] sting"
}

table Topic | title: Title {
  elk       | "Elk"
  moss      | "Moss"
  taxes     | "Taxes"
  wasps     | "Wasps"
}

type Step = link_to(Topic) | write_up(Topic)

// No step changes a title, so a link that comes to read as another one has switched.
fn Desk.follow(edit self, steps: [Step]) {
  for step in steps {
    match step {
      :link_to(topic) => {
        id = ParagraphId("p{@state.revision}")
        @laptop(do.insert("log", none, id, "[[{topic.title}]]"))
      }
      :write_up(topic) => {
        id = NoteId(topic.name)
        if not @state.collection.notes.has(id) { @laptop(do.create(id, topic.title)) }
      }
    }
  }
}

fn linked_titles(text: Str) -> List<Text> {
  text.split_text("[[").list()[1..].map(link => Text(link.cut(']').0.cut('#').0))
}

test "links that are sent again after a restore keep their titles, whatever has happened since" (
  backed_up: [Step; 2],
  lost: [Step; 4],
  since: [Step; 4],
) {
  var desk = Desk.new()
  desk.laptop(do.create("log", "Log"))
  desk.follow(backed_up)
  var before_restore = copy desk
  before_restore.follow(lost)
  text = before_restore.read("log")

  desk.follow(since)
  desk.submit("tablet", 0, do.create("t", "Tablet", [text]))
  expect linked_titles(desk.read("t")) == linked_titles(text)

  links = desk.state.collection.paragraph("t1").pieces().count(piece => piece is :link(_))
  expect links == linked_titles(text).size
}

test "a device that stays offline through restarts is still believed" {
  var desk = restored_desk()
  expect desk.admit("tablet", 1)
  desk.laptop(do.rewrite("a1", "seen"))
  desk.sync_tablet()
  for title in ["Apis", "Honeybees"] {
    desk.start(1000)
    expect desk.admit("laptop", desk.state.revision)
    desk.laptop(do.rename("a", title))
  }

  expect desk.admit("tablet", 2)
  desk.tablet(do.rewrite("a1", "[[Bees]]"))
  expect desk.read("a") == "Honeybees: [[Honeybees]]"
  expect desk.state.revision == 2005
}

test "an absurd revision doesn't use up the numbers" {
  var desk = restored_desk()
  expect not desk.admit("tablet", each(1 << 48, Int.max_value()))
  expect desk.state.revision == 1
}

test "ten restarts a day for 25 years still leave plenty of revisions to choose from" {
  var revision = 0
  for _ in 0..10 * 365 * 25 { revision += visits.random_skip(revision) + 1000 }
  expect revision < 6 << 50
}

// One copy of the data, with the steps of the test that are in its history.
type Folder { desk: Desk = Desk.new(), steps: Set<Int> = Set(), last_edit: Int? = none }

// At `step`, a device was sent the revision that the step `last_edit` had made.
type Delivery { device: Device, revision: Revision, step: Int, last_edit: Int? }

fn Folder.check(self, delivery: Delivery) {
  var desk = copy @desk
  Delivery { device, revision, step, last_edit } = delivery
  if @steps.has(step) {
    expect desk.admit(device, revision)
    expect desk.submit(device, revision, do.create("trial", "Trial")) succeeds
  } else if last_edit is some(made) and not @steps.has(made) {
    expect desk.admit(device, 0)
    expect desk.submit(device, revision, do.create("trial", "Trial")) fails :unknown_revision
    expect not desk.admit(device, revision)
  }
}

// Generated answers would give two copies the same jump far more often than real ones do.
test "whichever copy the server starts on, it believes its own revisions and no others" (seed: u64)
    with Random = FakeRandom { seed } {
  set_time_limit(120s)
  var rng = random.new(seed), folder = Folder {}, deliveries = List<Delivery>()
  var copies: List<Folder> = [Folder {}]
  folder.desk.restart()
  for step in 0..30 {
    device = Device("device-{rng.below(2)}")
    match rng.below(5) {
      0 => copies.push(copy folder)
      1 => {
        copies.push(folder)
        folder = copy copies[rng.below(copies.size)]
        folder.desk.restart()
      }
      else => {
        // The device may try an old revision before it starts again.
        if rng.choice(deliveries) is some(old_one) {
          _ = folder.desk.admit(device, old_one.revision)
        }

        expect folder.desk.admit(device, 0)
        for i in 0..rng.below(3) {
          before = folder.desk.state.revision
          folder.desk.submit(device, before, do.create(NoteId("n{step}-{i}"), "Note"))
          expect before < folder.desk.state.revision < 1 << 53
          folder.last_edit = step
        }

        folder.steps.add(step)
        revision = folder.desk.state.revision
        deliveries.push(Delivery { device, revision, step, last_edit: folder.last_edit })
      }
    }

    for delivery in deliveries { folder.check(delivery) }
  }
}
