// These tests run the real main on a simulated machine.
import server/scenarios { CommandResult, check_concurrent, read_file, run_command, write_file }

const gateway_sample: [u8] = embed "../sample/gateway.csv"
const settlement_sample: [u8] = embed "../sample/settlement.csv"

fn with_samples(scene: fn()) {
  files: List<(Str, [u8])> = [("g", gateway_sample), ("s", settlement_sample)]
  scenarios.run(main, autostart: false, files: files, scene)
}

// Returns the lines of a result file, without its header.
fn rows_of(name: Str) -> List<Text> {
  text = read_file("out/{name}.csv") else panic("there's no {name}.csv")
  text.lines()[1..].map(line => "{line}")
}

test "the sample has one of each result" with scenarios {
  with_samples(() => {
    expect run_command("g s --out out") == CommandResult {
      exit_code: 1,
      stdout: """
        lines            gateway     settlement
        exact                  2              2
        explained              1              2
        differing              1              1
        probable               1              1
        ambiguous              1              2
        missing                1              1
        rejected               1              0

        """,
    }

    expect rows_of("exact") == [
      "pay_001,Acme,USD,1999,2,2027-01-04T09:00:00Z,3,2027-01-05T02:00:00Z",
      "pay_005,Acme,USD,-1999,6,2027-01-04T14:00:00Z,2,2027-01-05T02:00:00Z",
    ]
    expect rows_of("explained") == [
      "pay_007,Acme,USD,0,gateway,8,2027-01-04T15:00:00Z,10000",
      "pay_007,Acme,USD,0,settlement,9,2027-01-06T02:00:00Z,4000",
      "pay_007,Acme,USD,0,settlement,8,2027-01-05T02:00:00Z,6000",
    ]
    expect rows_of("differing")
      == ["pay_004,Acme,USD,150,5,2027-01-04T13:00:00Z,8000,7,2027-01-05T02:00:00Z,7850"]
    expect rows_of("probable") == [
      `"Birch, Ltd",EUR,25000,3,2027-01-04T09:05:00Z,pay_002,no,4,2027-01-04T10:20:00+01:00,PAY-002,no`,
    ]
    expect rows_of("ambiguous") == [
      "1,close_in_time,settlement,Acme,USD,500,5,2027-01-04T11:30:00Z,,no",
      "1,close_in_time,gateway,Acme,USD,500,4,2027-01-04T12:00:00Z,pay_003,no",
      "1,close_in_time,settlement,Acme,USD,500,6,2027-01-04T12:30:00Z,,no",
    ]
    expect rows_of("missing") == [
      "settlement,Acme,CAD,4200,10,2027-01-06T02:00:00Z,pay_008,yes",
      "gateway,Acme,USD,4200,9,2027-01-04T16:00:00Z,pay_008,yes",
    ]
    expect rows_of("rejected")
      == [`gateway,7,bad_time,"pay_006,""Birch, Ltd"",EUR,12.50,yesterday"`]
    expect rows_of("totals").filter(row => row.starts_with("EUR,gateway")) == [
      "EUR,gateway,input,2,26250",
      "EUR,gateway,exact,0,0",
      "EUR,gateway,explained,0,0",
      "EUR,gateway,differing,0,0",
      "EUR,gateway,probable,1,25000",
      "EUR,gateway,ambiguous,0,0",
      "EUR,gateway,missing,0,0",
      "EUR,gateway,rejected,1,1250",
    ]
  })
}

test "--window sets how far apart a probable match may be" with scenarios {
  with_samples(() => {
    expect run_command("g s -o out --window 15m").exit_code == 1 and rows_of("probable").size == 1
    expect run_command("g s -o out --window 899s").exit_code == 1 and rows_of("probable").is_empty()
  })
}

const header = "reference,merchant,currency,amount,time\n"

test "it exits with 0 only if every line matches exactly" with scenarios {
  with_samples(() => {
    write_file("none", header)
    write_file("one", "{header}r,m,USD,1,2027-01-04T09:00:00Z\n")
    write_file("junk", "{header}junk\n")
    expect run_command("none none -o out").exit_code == 0
    expect run_command("one one -o out").exit_code == 0
    expect run_command("none one -o out").exit_code == 1
    expect run_command("junk none -o out").exit_code == 1
  })
}

test "a tie is ambiguous even if the times have nanoseconds" with scenarios {
  with_samples(() => {
    start = ",m,USD,1,2027-01-04T09:00"
    write_file("g", "{header}{start}:10.0000009Z\n")
    write_file("s", "{header}{start}:09.0000001Z\n{start}:11.0000017Z\n")
    expect run_command("g s -o out").exit_code == 1
    expect rows_of("probable").is_empty() and rows_of("ambiguous").size == 3
  })
}

fn expect_refused(arguments: Str, message: Str) {
  ended = run_command(arguments)
  expect ended.exit_code == 2 and ended.stdout == ""
  expect ended.stderr.contains(message)
}

test "a run that can't be done says why, and exits with 2" with scenarios {
  with_samples(() => {
    write_file("bad", "reference,merchant,currency,total,time\n")
    write_file("long", "{header}{"x".repeat(70_000)}\n")
    expect_refused("g s", "--out")
    expect_refused("g x -o out", "\"x\": no such file or folder")
    expect_refused("g bad -o out", "the settlement file: the header has no amount column")
    expect_refused("g s -o out -m lots", "--memory must be a size")
    expect_refused("g s -o out -m 31M", "--memory must be at least 32M")
    expect_refused("g s -o out --window=-1s", "--window")
    expect_refused("long s -o out -m 32M", "the gateway file: line 2 is too long for this --memory")
    expect read_file("out/totals.csv") is none
    expect run_command("long s -o out -m 64M").exit_code == 1
  })
}

test "an export is never overwritten" with scenarios {
  with_samples(() => {
    write_file("missing.csv", gateway_sample)
    expect_refused("missing.csv s -o .", "would replace one of the exports")
    expect_refused("g missing.csv -o .", "would replace one of the exports")
    expect read_file("missing.csv") == gateway_sample.utf8_lossy()
  })
}

test "two runs into one folder never mix their results" with scenarios {
  with_samples(() => check_concurrent("g s -o out", "s g -o out", busy: ["another run is writing"]))
}

test "damage to a line after the header loses no line" (position: u16, new_byte: u8?)
    with scenarios {
  var damaged = copy gateway_sample
  index = header.size + Int(position) % (damaged.size - header.size)
  if new_byte is some(byte) { damaged[index] = byte } else { damaged.truncate(index) }
  lines = damaged.count(byte => byte == '\n') + Int(damaged.last() != '\n') - 1
  with_samples(() => {
    write_file("g", damaged)
    ended = run_command("g s -o out")
    expect ended.exit_code == 1
    expect ended.stdout.lines()[1..].sum(row => row.words().get(1)?.to_int() else panic("no count"))
      == lines
  })
}
