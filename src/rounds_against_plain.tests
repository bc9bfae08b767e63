// Compares whole runs, byte for byte, with the plain version.
import io
import system { FakeDisk }
import ./budget { Budget }
import ./fees { Fee }
import ./jobs { budget_for, fee_for, gateway_sample, job, saved_files, settlement_sample }
import ./plain
import ./results { TooManyRejected }
import ./rounds { reconcile }
import ./samples

with Fs, Disk, FileInfo, FileControl = FakeDisk.new()

fn expect_same_as_plain(
  gateway: [u8],
  settlement: [u8],
  window: Duration,
  fee: Fee,
  limits: Budget,
) {
  jobs.save_exports(gateway, settlement)
  _ = reconcile(job(limits, window, fee))
  expect saved_files() == plain.reconcile(gateway, settlement, window, fee)
}

type Minute = Int where 0 <= it <= 20

test "the sample's files are the plain version's" {
  expect_same_as_plain(
    gateway_sample,
    settlement_sample,
    24h,
    fee_for(each(0, 5)),
    budget_for(each(0..3)),
  )
}

test "generated exports' files are the plain version's" (seed: u32, count: u8, window: Minute) {
  set_time_limit(120s)
  (gateway, settlement) = samples.exports(seed, count)
  expect_same_as_plain(gateway, settlement, 1m * window, fee_for(seed), budget_for(seed))
}

test "a run stops exactly when the plain version rejects more than the limit" (
  seed: u32,
  count: u8,
) {
  set_time_limit(120s)
  (gateway, settlement) = samples.exports(seed, count)
  jobs.save_exports(gateway, settlement)
  expected = plain.reconcile(gateway, settlement, job().window, Fee {})
  rejected = expected.get("rejected.csv") else panic("the plain version writes every result")
  of_gateway = rejected.lines().count(row => row.starts_with("gateway,"))
  of_settlement = rejected.lines().count(row => row.starts_with("settlement,"))
  total = of_gateway + of_settlement

  _ = reconcile(job(budget_for(seed), max_rejected: total))
  expect saved_files() == expected

  // However early the limit is passed, the counts and the rows are those of the whole exports.
  for limit in [total - 1, 0].filter(each => 0 <= each < total) {
    expect reconcile(job(budget_for(seed), max_rejected: limit)) fails TooManyRejected {
      gateway: of_gateway,
      settlement: of_settlement,
      limit: limit,
    }

    expect io.list_names("out") == jobs.names_after_stop()
    expect io.read("out/rejected.csv") == rejected
  }
}
