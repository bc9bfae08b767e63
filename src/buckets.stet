// Chooses the buckets for each order, from a sample of both exports. The leftovers aren't known
// yet, so their buckets are those that would suit all the payments.
import cores
import ./batch { Batch }
import ./budget { Budget, Dealing }
import ./buffer { Buffer }
import ./exports { Export }
import ./payment { Payment }
import ./piles { Dealer }
import ./records
import ./splitters { Splitters }
import ./block

// Smaller blocks take more reads, and larger ones fall out of the cache.
const min_block_bytes = 1 << 10
const max_block_bytes = 8 << 10

// The sample is the lines that begin in some evenly spaced parts of each export.
const probes_per_bucket = 4
const probe_bytes = 1 << 10

pub type Buckets { pub readonly splitters: Splitters, block_bytes: Size }

pub data Plan { by_reference: Buckets, by_amount: Buckets }

fn bucket_count(dealing: Dealing, export_bytes: Int) -> Size {
  min(export_bytes.ceil_div(dealing.bucket_bytes), dealing.memory_bytes / min_block_bytes)
}

fn Buckets.of(take sample: Batch, dealing: Dealing, export_bytes: Int) -> Buckets {
  splitters = Splitters.of(sample, bucket_count(dealing, export_bytes))
  block_bytes = min(dealing.memory_bytes / splitters.buckets(), max_block_bytes)
  Buckets { splitters, block_bytes }
}

pub fn Buckets.dealer(self) -> Dealer { Dealer.new(@splitters, @block_bytes) }

// Payments whose keys agree for longer than this are in the same bucket.
const max_key_bytes = 256

fn add_key(edit keys: Buffer, payment: Payment, order: records.Order, edit scratch: Buffer) {
  scratch.clear()
  records.encode(records.Fields.of(payment), order, edit scratch)
  key = records.Record.at(scratch, 0).bucket_key(order)
  block.add_record(edit keys, key.first_items(max_key_bytes))
}

// Blocks of keys.
data Sample { references: Buffer, amounts: Buffer }

// Reads one of `shares` shares of the probes.
fn sample_of(export: Export, spacing: Size, share: Size, shares: Size) -> Sample {
  var sample = Sample { references: Buffer.new(), amounts: Buffer.new() }
  var piece = Buffer.new(), record = Buffer.new(), start = share * spacing
  while start < export.size() {
    export.each_payment(start, start + min(probe_bytes, spacing), edit piece, found => {
      if not found.reference.is_empty() {
        add_key(edit sample.references, found, :by_reference, edit record)
      }

      add_key(edit sample.amounts, found, :by_amount, edit record)
    })

    start += shares * spacing
  }

  sample
}

pub fn Plan.of(gateway: Export, settlement: Export, budget: Budget) -> Plan {
  bytes = gateway.size() + settlement.size()
  buckets = max(bucket_count(budget.by_reference, bytes), bucket_count(budget.by_amount, bytes))
  probes = min((buckets - 1) * probes_per_bucket, budget.sample_bytes / probe_bytes)
  var references = Batch.new(), amounts = Batch.new()
  if probes > 0 {
    samples = cores.map(List.filled_by(2 * budget.cores, job => job), job => {
      export = if job % 2 == 0 { gateway } else { settlement }
      sample_of(export, bytes.ceil_div(probes), job / 2, budget.cores)
    })

    references.records.make_room(samples.sum(sample => sample.references.size))
    amounts.records.make_room(samples.sum(sample => sample.amounts.size))
    for sample in take samples {
      references.records.add(sample.references.filled())
      amounts.records.add(sample.amounts.filled())
    }
  }

  by_reference = Buckets.of(references, budget.by_reference, bytes)
  by_amount = Buckets.of(amounts, budget.by_amount, bytes)
  Plan { by_reference, by_amount }
}
