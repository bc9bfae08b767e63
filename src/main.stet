// reconcile GATEWAY SETTLEMENT --out FOLDER
import cli
import cores
import io
import settings
import ./budget { Budget }
import ./exports { BadExport }
import ./fees { Fee }
import ./results { FolderInUse, TooManyRejected }
import ./rounds { Job }
import ./totals { Outcome, Totals }
import ./turns

// Matches the payments in a gateway export with those in a settlement export. Both are CSV files
// with the columns reference, merchant, currency, amount and time. Exits with 0 if every line is
// exact or explained, with 1 if some aren't, and with 2 if the run failed or rejected too many
// lines.
data Options {
  gateway: cli.File,
  settlement: cli.File,
  out: cli.File,          // the folder for the results and the scratch files
  window: Window = 24h,   // how far apart in time a probable match may be
  fee: Text = "0",        // the most kept per gateway line: 2.9%+0.30, 2.9% or 0.30
  max_rejected: Text?,    // stop, with only rejected.csv, if more than N lines are rejected
  memory: Text = "256M",  // the most memory to use, at least 32M
}

type Window = Duration where it >= 0s, "can't be negative"

Options is cli.Cli {
  gateway as "GATEWAY",
  settlement as "SETTLEMENT",
  out as "-o --out FOLDER",
  window as "-w --window DURATION",
  fee as "--fee FEE",
  max_rejected as "--max-rejected N",
  memory as "-m --memory SIZE"
}

fn parse_max_rejected(text: Str) -> Int {
  if text.size <= 18 and text.parse_digits(10) is some(limit) { return limit }
  fail cli.invalid("reconcile", "--max-rejected must be 1 to 18 digits")
}

fn job_of(options: Options) -> Job {
  bytes = settings.SizeBase.binary.parse_size(options.memory)
    else fail cli.invalid("reconcile", "--memory must be a size, such as 512M or 2G")
  if bytes < budget.min_bytes {
    fail cli.invalid("reconcile", "--memory must be at least 32M")
  }

  fee = Fee.parse(options.fee) else fail cli.invalid(
    "reconcile",
    "--fee must be like 2.9%+0.30, 2.9% or 0.30, and at most 100%",
  )

  job = Job {
    gateway: options.gateway.path(),
    settlement: options.settlement.path(),
    folder: options.out.path(),
    window: options.window,
    fee,
    max_rejected: if options.max_rejected is some(text) { parse_max_rejected(text) } else { none },
    budget: Budget.of(bytes, cores.count()),
  }

  if io.is_same_file(job.gateway, job.settlement) {
    fail cli.invalid("reconcile", "the gateway and settlement exports are the same file")
  }

  if results.would_overwrite(job.folder, job.gateway)
      or results.would_overwrite(job.folder, job.settlement) {
    fail cli.invalid("reconcile", "the results in --out would replace one of the exports")
  }

  job
}

fn summary_row(label: Str, gateway: Str, settlement: Str) -> Text {
  "{label.pad_end(9)} {gateway.pad_start(14)} {settlement.pad_start(14)}\n"
}

fn summary(sums: Totals) -> Text {
  var text = summary_row("lines", "gateway", "settlement")
  for outcome in Outcome.all {
    gateway = sums.lines(:gateway, outcome).with_commas()
    settlement = sums.lines(:settlement, outcome).with_commas()
    text.add(summary_row(outcome.name, gateway, settlement))
  }

  text
}

fn is_all_settled(sums: Totals) -> Bool {
  Outcome.all.all(outcome => {
    outcome is :exact | :explained
      or sums.lines(:gateway, outcome) + sums.lines(:settlement, outcome) == 0
  })
}

fn run() -> u8 {
  job = job_of(cli.read<Options>("reconcile"))
  cores.at_most(job.budget.cores)
  sums = rounds.reconcile(job)
  io.with_stdout(add => add(summary(sums)))
  if is_all_settled(sums) { 0 } else { 1 }
}

fn main() -> u8 {
  run() catch failure {
    match failure {
      cli.Error(reason) => cli.report(reason)
      io.Error(reason) => io.report(2, "reconcile: {reason}")
      BadExport(reason) => io.report(2, "reconcile: {reason}")
      turns.Abandoned(_) => panic("a lane only gives up after another has failed")
      FolderInUse(_) => io.report(2, "reconcile: another run is writing to the --out folder")
      TooManyRejected(reason) => io.report(2, "reconcile: {reason}; see rejected.csv")
    }
  }
}
