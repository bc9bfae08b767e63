import cores

locked port Written = Jobs { add, all }

type Jobs { numbers: List<Int> = [] }

fn Jobs.add(edit self, job: Int) { @numbers.push(job) }
fn Jobs.all(self) -> List<Int> { @numbers }

type Broken {}

fn work(delays: [u8], broken_job: Int?) {
  with Turns = Queue.new(delays.size) {
    _ = cores.map([0, 1, 2], lane => {
      while Turns.draw() is some(job) {
        _ = tasks.sleep(1ms * Int(delays[job]))
        if job == broken_job { fail Broken {} }
        wait_for(job)
        Written.add(job)
        Turns.pass()
      }

      lane
    })
  }
}

test "lanes write in order, however long each job takes" (delays: List<u8>) with Written = Jobs {} {
  work(delays, none)
  expect Written.all() == List.filled_by(delays.size, job => job)
}

test "a lane that fails leaves none waiting" with Written = Jobs {} {
  broken_job = each(0..4)
  expect work([9, 9, 9, 9, 1, 1], broken_job) fails Broken {}
}
