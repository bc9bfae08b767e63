// What can go wrong at one of a run's changes to the disk.
import system { FakeDisk }

with Fs, Disk, FileInfo, FileControl = FakeDisk.new()

// After a kill no later change is made either. `loss` chooses which unsynced changes are lost.
pub type Fault = failed_change | kill | power_cut(loss: u8)

// This is more than the changes that any test's run makes.
const max_changes = 200

// Has the fault come after this many more changes.
pub fn Fault.arrange(self, change: Size) {
  match self {
    :failed_change => Fs.failing_changes = [change]
    :kill => Fs.failing_changes = [change] + List.filled(max_changes, 0)
    :power_cut(_) => Disk.power_loss_after = change
  }
}

// Leaves the disk as the next run would find it.
pub fn Fault.recover(self) {
  Fs.failing_changes = []
  if self is :power_cut(loss) { Disk.restart(loss) }
}
