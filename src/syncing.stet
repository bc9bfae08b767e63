// Keeps the disk busy while the rows are made, so that the last sync has little left to do. This is
// only for speed, since results.stet syncs every file again before it's put in place.
import io
import tasks

// A file is synced each time that it has grown by this much.
pub const min_bytes = 1 << 20

// This only gets to run when the task that makes the rows waits, or calls `let_run`.
pub fn run_until_canceled(files: [io.File]) {
  // If it ended for any other reason, that would cancel the rows, and the run would blame whatever
  // they were waiting for.
  claim last pause returned false

  var synced = files.map(_ => 0)
  while pause() {
    for index, file in files {
      size = file.size() catch _ { continue }  // That only puts off its sync.
      if size < synced[index] + min_bytes { continue }
      synced[index] = size

      // After a sync has failed, so does every later one of that file, and the last is reported.
      tasks.uncanceled(forever, () => file.sync()) catch _ {}
    }
  }
}

// Returns false if the task is canceled.
fn pause() -> Bool { tasks.sleep(5ms) == :woke }

// Call this every so often while making rows.
pub fn let_run() { _ = tasks.yield_now() }
