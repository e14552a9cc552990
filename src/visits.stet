// Which revisions each device may have been sent.
//
// The server can't tell a restore, or a wrong folder, from any other start. So each run skips a
// random number of revisions before its first edit, and two copies of the data go on with different
// ones. A device is only believed about a revision that wasn't skipped, and that falls in one of
// its visits. A visit lasts from its sign-in until the server stops, and a backup lacks the later
// ones.
import server/store
import ./stamps { Device, Revision }

// Counts the times that the server has been restarted.
type Run = Int where it >= 0

data Visit { run: Run, first: Revision }

// A run finds the data at the revision `from`, and its first edit makes the revision `to`.
data Jump { from: Revision, to: Revision }

fn Jump.skips(self, revision: Revision) -> Bool { @from < revision < @to }

// From here on, some JSON readers lose count.
pub const revision_limit = 1 << 53

// This is a small share of the revisions that are left, so that restarts don't use them up.
pub fn random_skip(revision: Revision) -> Size { Random.below((revision_limit - revision) >> 16) }

// Every device counts as having visited the first run, since the oldest data has no sign-ins.
const first_run = Visit { run: 0, first: 0 }

pub type Visits {
  has_started: Bool = false,
  run: Run = 0,
  last_revisions: store.Table<Run, Revision> = store.Table(),  // of the runs that have ended
  by_device: store.Table<Device, List<Visit>> = store.Table(),
  jumps: store.Table<Run, Jump> = store.Table(),  // An earlier release's runs have none.
}

pub Visits is store.Tables

pub fn Visits.new() -> Visits { Visits {} }

fn Visits.of(self, device: Device) -> List<Visit> { @by_device.get(device) else [first_run] }

// A visit that hasn't ended covers all the revisions that are still to come.
pub fn Visits.covers(self, device: Device, seen: Revision) -> Bool {
  @of(device).any(visit => {
    visit.first <= seen <= (@last_revisions.get(visit.run) else seen)
      and not (@jumps.get(visit.run) is some(jump) and jump.skips(seen))
  })
}

pub fn Visits.revision_after(self, revision: Revision) -> Revision {
  next = revision + 1
  if @jumps.get(@run) is some(jump) and jump.skips(next) { jump.to } else { next }
}

fn Visits.is_visiting(self, device: Device) -> Bool { @of(device).any(visit => visit.run == @run) }

// Each earlier run has ended by this revision, and the present one hasn't ended.
pub spec fn Visits.is_valid_at(self, revision: Revision) -> Bool {
  runs_have_ended = every run: Run {
    if run < @run {
      @last_revisions.row(run) is some(last) and last <= revision
    } else {
      @last_revisions.row(run) is none
    }
  }

  runs_have_ended and every device: Device {
    if @by_device.row(device) is some(visits) {
      every visit in visits { visit.run <= @run }
    }
  }
}

pub spec fn Visits.is_new(self) -> Bool { not @has_started }

pub fn Visits.begin(edit self, device: Device, revision: Revision) {
  claim if (old self).is_valid_at(revision) { @is_valid_at(revision) }
  claim every other: Device {
    every seen: Revision {
      if other != device or seen < revision {
        @covers(other, seen) == (old self).covers(other, seen)
      }
    }
  }

  if @is_visiting(device) { return }
  @by_device.put(device, @of(device) + [Visit { run: @run, first: revision }])
}

// Ends every visit at the revision that the server found on its disk.
pub fn Visits.start_run(edit self, revision: Revision, skip: Size) {
  // Data that was saved before visits were recorded has had its first run too.
  if @has_started or revision > 0 {
    @last_revisions.insert(@run, revision)
    @run += 1
  }

  @has_started = true
  @jumps.insert(@run, Jump { from: revision, to: revision + skip + 1 })
}
