// What the tests of whole runs share. A job reads the exports g and s, and writes to out.
import io
import ./budget { Budget }
import ./fees { Fee }
import ./pieces
import ./rounds { Job }
import ./sorter

// This has a few payments in a bucket. It sorts any more on disk, and merges in several passes.
pub const tiny = Budget {
  reading: pieces.Limits { piece_bytes: 64, max_line_bytes: 1000 },
  by_reference: budget.Dealing { bucket_bytes: 200, block_bytes: 200, memory_bytes: 64 << 10 },
  by_amount: budget.Dealing { bucket_bytes: 300, block_bytes: 200, memory_bytes: 64 << 10 },
  sorting: sorter.Limits { batch_bytes: 200, merge_bytes: 100, buffer_bytes: 64 },
  sample_bytes: 64 << 10,
  rows_bytes: 100,
  cores: 3,
}

// These sort most buckets on disk, several in memory, and just one.
pub fn budget_for(seed: Int) -> Budget {
  least = Budget.of(budget.min_bytes)
  roomy = budget.Dealing { bucket_bytes: 3000, block_bytes: 1000, memory_bytes: 8 << 10 }
  [tiny, Budget { ..least, by_reference: roomy, by_amount: roomy }, least][seed % 3]
}

// Most of these fees allow exactly $1 of $7, or a cent less.
pub fn fee_for(seed: Int) -> Fee {
  texts = ["0", "1", "0.99", "14.1429%", "14.1428%", "10%+0.30", "100%"]
  Fee.parse(texts[seed % texts.size]) else panic("each is well formed")
}

pub const header = "reference,merchant,currency,amount,time\n"
pub const gateway_sample: [u8] = embed "../sample/gateway.csv"
pub const settlement_sample: [u8] = embed "../sample/settlement.csv"

pub fn save_exports(gateway: [u8], settlement: [u8]) {
  io.save("g", gateway)
  io.save("s", settlement)
}

pub fn job(
  limits: Budget = tiny,
  window: Duration = 3m,
  fee: Fee = Fee {},
  max_rejected: Int? = none,
) -> Job {
  Job { gateway: "g", settlement: "s", folder: "out", window, fee, max_rejected, budget: limits }
}

pub const result_names: List<Text> = [
  "exact.csv", "explained.csv", "differing.csv", "probable.csv", "ambiguous.csv", "missing.csv",
  "rejected.csv", "totals.csv",
]

// Each result's bytes, by its name.
pub type Files = Map<Text, List<u8>>

// Returns the results that are in the folder.
pub fn saved_files() -> Files {
  Map.of(
    result_names.filter(name => io.exists("out/{name}")),
    name => (name, io.read("out/{name}")),
  )
}

// What a run that stops leaves of a whole run's folder.
pub fn names_after_stop() -> List<Text> {
  result_names
    .map(name => if name == "rejected.csv" { name } else { "{name}.permissions" })
    .sorted()
}
