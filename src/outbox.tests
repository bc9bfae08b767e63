import cores
import system { FakeDisk }
import tasks
import ./lines { Rejection }
import ./results

with Fs, Disk, FileInfo, FileControl = FakeDisk.new()

// Each job takes some steps of a few milliseconds, and each step adds a row with the job's number.
fn work(jobs: [List<u8>], drafts: Drafts, max_bytes: Size) {
  var outbox = Outbox.new(drafts, max_bytes)
  while outbox.start_bucket() is some(job) {
    for delay in jobs[job] {
      _ = tasks.sleep(1ms * Int(delay))
      outbox.add(is_late: false, (edit rows) => {
        rows.postings.count_input(:gateway, none)
        rows.add_rejected(:gateway, job, "", Rejection { reason: :blank_line })
      })
    }

    outbox.end_bucket(1)
  }
}

test "rows are written in order, whichever lane is ahead" (jobs: List<List<u8>>, max_bytes: u8) {
  set_time_limit(120s)
  _ = results.save(
    "out",
    drafts => with Ledger = ledger.Books.new(), Turns = turns.Queue.new(jobs.size) {
      _ = cores.map([0, 1, 2], _ => work(jobs, drafts, max_bytes))
      expect Ledger.groups() == jobs.size
      Ledger.close()
    },
  )

  rows = List.filled_by(jobs.size, job => "gateway,{job},blank_line,\n".repeat(jobs[job].size))
  expect io.read_text("out/rejected.csv") == "file,line,reason,text\n" + rows.join("")
}
