// Which revisions each device may have been sent.
//
// After a restore from a backup, new edits get the numbers of the lost ones, so a number alone
// doesn't say what a device has seen. The server can't tell a restore from any other start. But the
// backup doesn't have the sign-ins that came after it either. So a device is only believed about a
// revision that falls in one of its visits, which lasts from its sign-in until the server stops.
import server/store
import ./stamps { Device, Revision }

// Counts the times that the server has been restarted.
type Run = Int where it >= 0

data Visit { run: Run, first: Revision }

// Nothing can have been restored before the first restart, so every device is believed until then.
const first_run = Visit { run: 0, first: 0 }

pub type Visits {
  has_started: Bool = false,
  run: Run = 0,
  last_revisions: store.Table<Run, Revision> = store.Table(),  // of the runs that have ended
  by_device: store.Table<Device, List<Visit>> = store.Table(),
}

pub Visits is store.Tables

pub fn Visits.new() -> Visits { Visits {} }

fn Visits.of(self, device: Device) -> List<Visit> { @by_device.get(device) else [first_run] }

// A visit that hasn't ended covers all the revisions that are still to come.
pub fn Visits.covers(self, device: Device, seen: Revision) -> Bool {
  @of(device).any(visit => visit.first <= seen <= (@last_revisions.get(visit.run) else seen))
}

pub fn Visits.is_visiting(self, device: Device) -> Bool {
  @of(device).any(visit => visit.run == @run)
}

// Each earlier run has ended by this revision, and the present one hasn't ended.
pub spec fn Visits.is_valid_at(self, revision: Revision) -> Bool {
  runs_have_ended = every run: Run {
    if run < @run {
      @last_revisions.row(run) is some(last) and last <= revision
    } else {
      @last_revisions.row(run) is none
    }
  }

  runs_have_ended and every device: Device {
    if @by_device.row(device) is some(visits) {
      every visit in visits { visit.run <= @run }
    }
  }
}

pub spec fn Visits.is_new(self) -> Bool { not @has_started }

pub fn Visits.begin(edit self, device: Device, revision: Revision) {
  claim if (old self).is_valid_at(revision) { @is_valid_at(revision) }
  claim every other: Device {
    every seen: Revision {
      if other != device or seen < revision {
        @covers(other, seen) == (old self).covers(other, seen)
      }
    }
  }

  if @is_visiting(device) { return }
  @by_device.put(device, @of(device) + [Visit { run: @run, first: revision }])
}

// Ends every visit at the revision that the server found on its disk.
pub fn Visits.start_run(edit self, revision: Revision) {
  // Data that was saved before visits were recorded has had its first run too.
  if @has_started or revision > 0 {
    @last_revisions.insert(@run, revision)
    @run += 1
  }

  @has_started = true
}
