// Chooses the buckets for each order, from a sample of both exports. The leftovers aren't known
// yet, so their buckets are those that would suit all the payments.
import cores
import ./batch { Batch }
import ./block
import ./budget { Budget, Dealing }
import ./buffer { Buffer }
import ./exports { Export }
import ./payment { Payment }
import ./piles { Dealer }
import ./records { Order }
import ./splitters { Splitters }

// With smaller blocks than this, it's better to have fewer and larger buckets.
const min_block_bytes = 1 << 10

// The sample is the lines that begin in some evenly spaced parts of each export.
const probes_per_bucket = 4
const probe_bytes = 1 << 10

pub type Buckets { pub readonly splitters: Splitters, block_bytes: Size }

pub data Plan { by_reference: Buckets, by_amount: Buckets }

pub fn Plan.splitters(self, order: Order) -> read Splitters {
  if order == :by_reference { @by_reference.splitters } else { @by_amount.splitters }
}

fn bucket_count(dealing: Dealing, export_bytes: Int) -> Size {
  min(export_bytes.ceil_div(dealing.bucket_bytes), dealing.memory_bytes / min_block_bytes)
}

fn Buckets.of(samples: [Sample], order: Order, dealing: Dealing, export_bytes: Int) -> Buckets {
  bytes = samples.sum(share => share.keys(order).size)
  var sample = Batch.with_room(bytes, samples.sum(share => share.count))
  for share in samples { sample.add(share.keys(order)) }
  splitters = Splitters.of(sample, bucket_count(dealing, export_bytes))
  block_bytes = min(dealing.memory_bytes / splitters.buckets(), dealing.block_bytes)
  Buckets { splitters, block_bytes }
}

// A block and its slack have to fit in one of the allocator's sizes, or much of the next is wasted.
pub fn Buckets.dealer(self) -> Dealer { Dealer.new(@splitters, @block_bytes - buffer.vector_size) }

// Payments whose keys agree for longer than this are in the same bucket.
const max_key_bytes = 256

fn add_key(edit keys: Buffer, payment: Payment, order: Order, edit record: Buffer) {
  record.clear()
  records.encode(records.Fields.of(payment), order, edit record)
  key = records.Record.at(record, 0).bucket_key(order)
  block.add_record(edit keys, key.first_items(max_key_bytes))
}

// Blocks of keys, from `count` payments.
data Sample { references: Buffer, amounts: Buffer, count: Size = 0 }

fn Sample.keys(self, order: Order) -> [u8] {
  if order == :by_reference { @references.filled() } else { @amounts.filled() }
}

const sample_shares = 32

// Reads one share of an export's probes.
fn sample_of(export: Export, spacing: Size, share: Size) -> Sample {
  var sample = Sample { references: Buffer.new(), amounts: Buffer.new() }
  var piece = Buffer.new(), record = Buffer.new(), start = share * spacing
  while start < export.size() {
    export.each_payment(start, min(probe_bytes, spacing), edit piece, found => {
      if not found.reference.is_empty() {
        add_key(edit sample.references, found, :by_reference, edit record)
      }

      add_key(edit sample.amounts, found, :by_amount, edit record)
      sample.count += 1
    })

    start += sample_shares * spacing
  }

  sample
}

pub fn Plan.of(gateway: Export, settlement: Export, budget: Budget) -> Plan {
  bytes = gateway.size() + settlement.size()
  buckets = max(bucket_count(budget.by_reference, bytes), bucket_count(budget.by_amount, bytes))
  probes = min((buckets - 1) * probes_per_bucket, budget.sample_bytes / probe_bytes)
  jobs = List.filled_by(if probes > 0 { 2 * sample_shares } else { 0 }, job => job)
  samples = cores.map(jobs, job => {
    sample_of(if job % 2 == 0 { gateway } else { settlement }, bytes.ceil_div(probes), job / 2)
  })

  Plan {
    by_reference: Buckets.of(samples, :by_reference, budget.by_reference, bytes),
    by_amount: Buckets.of(samples, :by_amount, budget.by_amount, bytes),
  }
}
