// These tests run the real main on a simulated machine.
import server/scenarios {
  CommandResult, check_concurrent, main_host, read_file, run_command, write_file,
}

const gateway_sample: [u8] = embed "../sample/gateway.csv"
const settlement_sample: [u8] = embed "../sample/settlement.csv"

fn with_samples(scene: fn()) {
  files: List<(Str, [u8])> = [("g", gateway_sample), ("s", settlement_sample)]
  scenarios.run(main, autostart: false, files: files, scene)
}

// Returns the lines of a result file, without its header.
fn rows_of(name: Str) -> List<Text> {
  text = read_file("out/{name}.csv") else panic("there's no {name}.csv")
  text.lines()[1..].map(line => "{line}")
}

test "the sample has one of each result" with scenarios {
  with_samples(() => {
    expect run_command("g s --out out") == CommandResult {
      exit_code: 1,
      stdout: """
        lines            gateway     settlement
        exact                  2              2
        explained              1              2
        differing              1              1
        probable               1              1
        ambiguous              1              2
        missing                1              1
        rejected               1              0

        """,
    }

    expect rows_of("exact") == [
      "pay_001,Acme,USD,1999,2,2027-01-04T09:00:00Z,3,2027-01-05T02:00:00Z",
      "pay_005,Acme,USD,-1999,6,2027-01-04T14:00:00Z,2,2027-01-05T02:00:00Z",
    ]
    expect rows_of("explained") == [
      "pay_007,Acme,USD,0,gateway,8,2027-01-04T15:00:00Z,10000",
      "pay_007,Acme,USD,0,settlement,9,2027-01-06T02:00:00Z,4000",
      "pay_007,Acme,USD,0,settlement,8,2027-01-05T02:00:00Z,6000",
    ]
    expect rows_of("differing")
      == ["pay_004,Acme,USD,150,5,2027-01-04T13:00:00Z,8000,7,2027-01-05T02:00:00Z,7850"]
    expect rows_of("probable") == [
      `"Birch, Ltd",EUR,25000,3,2027-01-04T09:05:00Z,pay_002,no,4,2027-01-04T10:20:00+01:00,PAY-002,no`,
    ]
    expect rows_of("ambiguous") == [
      "1,close_in_time,settlement,Acme,USD,500,5,2027-01-04T11:30:00Z,,no",
      "1,close_in_time,gateway,Acme,USD,500,4,2027-01-04T12:00:00Z,pay_003,no",
      "1,close_in_time,settlement,Acme,USD,500,6,2027-01-04T12:30:00Z,,no",
    ]
    expect rows_of("missing") == [
      "settlement,Acme,CAD,4200,10,2027-01-06T02:00:00Z,pay_008,yes",
      "gateway,Acme,USD,4200,9,2027-01-04T16:00:00Z,pay_008,yes",
    ]
    expect rows_of("rejected")
      == [`gateway,7,bad_time,"pay_006,""Birch, Ltd"",EUR,12.50,yesterday"`]
    expect rows_of("totals").filter(row => row.starts_with("EUR,gateway")) == [
      "EUR,gateway,input,2,26250",
      "EUR,gateway,exact,0,0",
      "EUR,gateway,explained,0,0",
      "EUR,gateway,differing,0,0",
      "EUR,gateway,probable,1,25000",
      "EUR,gateway,ambiguous,0,0",
      "EUR,gateway,missing,0,0",
      "EUR,gateway,rejected,1,1250",
    ]
  })
}

test "--window sets how far apart a probable match may be" with scenarios {
  with_samples(() => {
    expect run_command("g s -o out --window 15m").exit_code == 1 and rows_of("probable").size == 1
    expect run_command("g s -o out --window 899s").exit_code == 1 and rows_of("probable").is_empty()
  })
}

const header = "reference,merchant,currency,amount,time\n"

test "the window includes its ends, whatever the times' offsets" with scenarios {
  with_samples(() => {
    write_file("g", export_of(["a 10.00", "b 20.00", "c 30.00"], "2027-01-04T12:00:00Z"))
    write_file(
      "s",
      "{header}x,Acme,USD,10.00,2027-01-04T14:00:00+01:00\n"
        + "y,Acme,USD,20.00,2027-01-04T11:00:00Z\n"
        + "z,Acme,USD,30.00,2027-01-04T13:00:00.000001Z\n",
    )
    expect_counts("--window 1h", 1, "probable 2 2, missing 1 1")
  })
}

test "the same payments match exactly, however each export spells them" with scenarios {
  with_samples(() => {
    write_file(
      "g",
      "\u{feff}Time,Note,AMOUNT,currency,Merchant,reference\r\n"
        + `2027-01-04 09:00:00+0100,"x, ""y""",19.9,usd,"Birch, Ltd","a"`
        + "\r\n2027-01-04T09:00:00Z,,250,EUR,Acme,b",
    )
    write_file(
      "s",
      "{header}a,\"Birch, Ltd\",USD,19.900,{settled_at}\nb,Acme,EUR,250.00,{settled_at}\n",
    )
    expect_counts("", 0, "exact 2 2")
  })
}

test "a run exits with 0 only if every line is exact or explained" with scenarios {
  with_samples(() => {
    for name in ["none", "none2"] { write_file(name, header) }
    for name in ["one", "one2"] { write_file(name, "{header}r,m,USD,1,2027-01-04T09:00:00Z\n") }
    write_file("less", "{header}r,m,USD,0.99,2027-01-04T09:00:00Z\n")
    write_file("junk", "{header}junk\n")
    expect run_command("none none2 -o out").exit_code == 0
    expect run_command("one one2 -o out").exit_code == 0
    expect run_command("one less -o out --fee 0.01").exit_code == 0
    expect run_command("one less -o out").exit_code == 1
    expect run_command("none one -o out").exit_code == 1
    expect run_command("junk none -o out").exit_code == 1
  })
}

test "a tie is ambiguous even if the times have nanoseconds" with scenarios {
  with_samples(() => {
    start = ",m,USD,1,2027-01-04T09:00"
    write_file("g", "{header}{start}:10.0000009Z\n")
    write_file("s", "{header}{start}:09.0000001Z\n{start}:11.0000017Z\n")
    expect run_command("g s -o out").exit_code == 1
    expect rows_of("probable").is_empty() and rows_of("ambiguous").size == 3
  })
}

test "a partner that round 3 takes still makes a tie in that round" with scenarios {
  with_samples(() => {
    start = ",Acme,USD,5.00,2027-01-04T"
    write_file("g", "{header}{start}12:10:00Z\n{start}12:21:00Z\n")
    write_file("s", "{header}{start}12:00:00Z\n{start}12:20:00Z\n{start}20:00:00Z\n")
    expect_counts("", 1, "probable 1 1, ambiguous 1 2")
  })
}

test "round 4 pairs a tied payment once round 3 has taken its other partner" with scenarios {
  with_samples(() => {
    start = ",Acme,USD,5.00,2027-01-04T"
    write_file("g", "{header}{start}12:10:00Z\n{start}12:21:00Z\n")
    write_file("s", "{header}{start}12:00:00Z\n{start}12:20:00Z\n")
    expect_counts("", 1, "probable 2 2")
  })
}

test "gaps that differ by one microsecond tie, and by two don't" with scenarios {
  with_samples(() => {
    (five, six) = (",Acme,USD,5.00,2027-01-04T", ",Acme,USD,6.00,2027-01-04T")
    write_file("g", "{header}{five}12:00:00Z\n{six}12:00:00Z\n")
    write_file(
      "s",
      "{header}{five}11:59:59Z\n{five}12:00:01.000001Z\n{six}11:59:59Z\n{six}12:00:01.000002Z\n",
    )
    expect_counts("", 1, "probable 1 1, ambiguous 1 2, missing 0 1")
  })
}

fn expect_refused(arguments: Str, message: Str) {
  ended = run_command(arguments)
  expect ended.exit_code == 2 and ended.stdout == ""
  expect ended.stderr.contains(message)
}

test "a run that can't be done says why, and exits with 2" with scenarios {
  with_samples(() => {
    write_file("bad", "reference,merchant,currency,total,time\n")
    write_file("long", "{header}{"x".repeat(70_000)}\n")
    expect_refused("g s", "--out")
    expect_refused("g x -o out", "\"x\": no such file or folder")
    expect_refused("g bad -o out", "the settlement file: the header has no amount column")
    expect_refused("g s -o out -m lots", "--memory must be a size")
    expect_refused("g s -o out -m 31M", "--memory must be at least 32M")
    expect_refused("g s -o out --window=-1s", "--window")
    expect_refused("long s -o out -m 32M", "the gateway file: line 2 is too long for this --memory")
    expect read_file("out/totals.csv") is none
    expect run_command("long s -o out -m 64M").exit_code == 1
  })
}

test "a header that names a column twice, in any case, is refused" with scenarios {
  with_samples(() => {
    write_file(
      "s",
      "reference,merchant,currency,amount,time,Amount\na,Acme,USD,10.00,{settled_at},9.70\n",
    )
    expect_refused(
      "g s --out out",
      "the settlement file: the header has more than one amount column",
    )
  })
}

test "a fee that can't be read is refused before anything is created" with scenarios {
  fee = each(" 100.5%", " 1.00001%", " -1", " -1%", " +1", " 1%+", " 0.301", " 1+1%", "=", "")
  with_samples(() => {
    expect_refused("g s -o out --fee{fee}", "--fee")
    main_host().edit_disk(disk => { expect not disk.folders.has("out") })
  })
}

test "the help gives the forms of a fee, and when a run exits with 0" with scenarios {
  with_samples(() => {
    help = run_command("--help").stdout.words().list().join(" ")
    expect help.contains("2.9%+0.30, 2.9% or 0.30")
    expect help.contains("Exits with 0 if every line is exact or explained")
  })
}

test "an export is never overwritten" with scenarios {
  with_samples(() => {
    write_file("missing.csv", gateway_sample)
    expect_refused("missing.csv s -o .", "would replace one of the exports")
    expect_refused("g missing.csv -o .", "would replace one of the exports")
    expect read_file("missing.csv") == gateway_sample.utf8_lossy()

    write_file("out/missing.csv", gateway_sample)
    expect_refused("out/missing.csv s --out out", "would replace one of the exports")
  })
}

test "one file isn't both exports, under any names, and nothing is created" with scenarios {
  with_samples(() => {
    write_file("exports/g", gateway_sample)
    expect_refused(each("g g -o out", "exports/g ./exports/../exports/g -o out"), "same file")
    main_host().edit_disk(disk => { expect not disk.folders.has("out") })
  })
}

test "two files with the same bytes are compared" with scenarios {
  with_samples(() => {
    for name in ["g", "s"] { write_file(name, export_of(["a 10.00", "b 20.00"], paid_at)) }
    expect_counts("", 0, "exact 2 2")
  })
}

test "two runs into one folder never mix their results" with scenarios {
  with_samples(() => check_concurrent("g s -o out", "s g -o out", busy: ["another run is writing"]))
}

test "damage to a line after the header loses no line" (position: u16, new_byte: u8?)
    with scenarios {
  var damaged = copy gateway_sample
  index = header.size + Int(position) % (damaged.size - header.size)
  if new_byte is some(byte) { damaged[index] = byte } else { damaged.truncate(index) }
  lines = damaged.count(byte => byte == '\n') + Int(damaged.last() != '\n') - 1
  with_samples(() => {
    write_file("g", damaged)
    ended = run_command("g s -o out")
    expect ended.exit_code == 1
    expect ended.stdout.lines()[1..].sum(row => row.words().get(1)?.to_int() else panic("no count"))
      == lines
  })
}

// Each line is a reference and an amount, such as "a 1.50", or else all the cells before the time.
fn export_of(lines: [Str], time: Str) -> Text {
  header + lines.map(line => "{line.replace(" ", ",Acme,USD,")},{time}\n").join("")
}

const paid_at = "2027-01-04T09:00:00Z"
const settled_at = "2027-01-05T02:00:00Z"

fn counts_in(printed: Str) -> Text {
  rows = printed.lines()[1..].map(row => row.words().list().join(" "))
  rows.filter(row => not row.ends_with(" 0 0")).join(", ")
}

// `counts` has the gateway's and the settlement's lines for each result that has any.
fn expect_counts(options: Str, exit_code: Int, counts: Str) {
  ended = run_command("g s --out out {options}".trim())
  expect counts_in(ended.stdout) == counts
  expect ended.exit_code == exit_code
}

fn expect_summary(options: Str, gateway: [Str], settlement: [Str], exit_code: Int, counts: Str) {
  write_file("g", export_of(gateway, paid_at))
  write_file("s", export_of(settlement, settled_at))
  expect_counts(options, exit_code, counts)
}

test "a fee explains a difference from zero to the allowance" with scenarios {
  with_samples(() => {
    expect_summary(
      "--fee 2.9%+0.30",
      ["a 100.00", "b 100.00", "c 10.01", "d 20.00", "e 5.00"],
      ["a 96.80", "b 96.79", "c 9.41", "d 20.01", "e 5.00"],
      1,
      "exact 1 1, explained 2 2, differing 2 2",
    )

    expect read_file("out/explained.csv") == """
      reference,merchant,currency,difference_cents,file,line,time,cents
      a,Acme,USD,320,gateway,2,2027-01-04T09:00:00Z,10000
      a,Acme,USD,320,settlement,2,2027-01-05T02:00:00Z,9680
      c,Acme,USD,60,gateway,4,2027-01-04T09:00:00Z,1001
      c,Acme,USD,60,settlement,4,2027-01-05T02:00:00Z,941

      """
    expect read_file("out/differing.csv") == """
      reference,merchant,currency,difference_cents,gateway_line,gateway_time,gateway_cents,settlement_line,settlement_time,settlement_cents
      b,Acme,USD,321,3,2027-01-04T09:00:00Z,10000,3,2027-01-05T02:00:00Z,9679
      d,Acme,USD,-1,5,2027-01-04T09:00:00Z,2000,5,2027-01-05T02:00:00Z,2001

      """
    expect rows_of("totals").filter(row => row.contains("explained"))
      == ["USD,gateway,explained,2,11001", "USD,settlement,explained,2,10621"]
  })
}

test "with no fee, only parts that add up are explained" with scenarios {
  with_samples(
    () => expect_summary(
      "",
      ["a 100.00", "b 80.00"],
      ["a 60.00", "b 79.99", "a 40.00"],
      1,
      "explained 1 2, differing 1 1",
    )
  )
}

test "a refund has an allowance too, and a trail ignores the window" with scenarios {
  with_samples(() => {
    write_file("g", export_of(["a 100.00", "b -40.00", "c 80.01", "c -30.01"], paid_at))
    late = "a,Acme,USD,50.00,2027-02-05T02:00:00Z\n"
    write_file("s", export_of(["a 50.00", "b -41.00", "c 47.23"], settled_at) + late)
    expect run_command("g s --out out --fee 2.5%").exit_code == 0 and rows_of("explained").size == 8
  })
}

test "a trail that isn't explained is still never matched with a stranger" with scenarios {
  with_samples(() => {
    expect_summary(
      "--fee 3%",
      ["a 100.00", "b 50.00"],
      ["a 97.00", "a 97.00", " 100.00", "b 10.00", " 50.00"],
      1,
      "differing 1 1, ambiguous 1 2, missing 0 2",
    )

    expect rows_of("ambiguous") == [
      "1,amounts_differ,gateway,Acme,USD,10000,2,{paid_at},a,yes",
      "1,amounts_differ,settlement,Acme,USD,9700,2,{settled_at},a,yes",
      "1,amounts_differ,settlement,Acme,USD,9700,3,{settled_at},a,yes",
    ]
  })
}

test "exact matches and ambiguous copies are in no trail" with scenarios {
  with_samples(
    () => expect_summary(
      "--fee 1.00",
      ["a 60.00", "a 40.00", "b 25.00"],
      ["a 60.00", "a 39.00", "b 25.00", "b 25.00", "b 24.00"],
      1,
      "exact 1 1, explained 1 1, ambiguous 1 2, missing 0 1",
    )
  )
}

test "another merchant, another currency or no reference makes no trail" with scenarios {
  with_samples(
    () => expect_summary(
      "--fee 5%",
      ["a 10.00", "b 20.00", " 30.00"],
      ["a,Birch,USD,9.90", "b,Acme,EUR,19.90", " 29.90", " 10.00"],
      1,
      "probable 1 1, missing 2 3",
    )
  )
}

test "a placeholder counts as a reference, and a repeated line twice in a trail" with scenarios {
  with_samples(() => {
    noon = "2027-01-04T12:00:00Z"
    write_file("g", export_of(["N/A 60.00", "N/A 40.00", "b 100.00"], noon))
    repeated = "b,Acme,USD,50.00,{noon}\n".repeat(2)
    write_file("s", export_of(["N/A 100.00"], "2026-03-04T12:00:00Z") + repeated)
    expect_counts("", 0, "explained 3 3")
  })
}

test "a trail's sums may pass 64 bits" with scenarios {
  with_samples(() => {
    expect_summary(
      "--fee 0.01",
      ["a 92233720368547758.07", "a 92233720368547758.07", "b -92233720368547758.08"],
      ["a 92233720368547758.06", "a 92233720368547758.06", "b 92233720368547758.07"],
      1,
      "explained 2 2, differing 1 1",
    )

    expect rows_of("differing")[0].starts_with("b,Acme,USD,-18446744073709551615,")
  })
}

test "a reference that's on a rejected line is in the other file" with scenarios {
  with_samples(() => {
    write_file("g", export_of(["a 10.00", "b 20.00", "c 30.00", "d 40.00"], paid_at))
    rejected = "a,Acme,USD,10.00,2027-01-05T02:00:00\nb,Acme,USD,20.00\n"
    write_file(
      "s",
      export_of([`"c" 30.005`, "d,,USD,40.00", "z 40.00"], settled_at)
        .replace(header, header + rejected),
    )
    expect_counts("", 1, "probable 1 1, missing 3 0, rejected 0 4")
    expect rows_of("probable") == ["Acme,USD,4000,5,{paid_at},d,yes,6,{settled_at},z,no"]
    expect rows_of("missing") == [
      "gateway,Acme,USD,1000,2,{paid_at},a,yes",
      "gateway,Acme,USD,2000,3,{paid_at},b,no",
      "gateway,Acme,USD,3000,4,{paid_at},c,yes",
    ]
  })
}

test "ambiguous.csv counts a rejected line's reference, unless it's empty" with scenarios {
  with_samples(() => {
    day = "2027-01-04T"
    write_file(
      "g",
      "{header}k,Acme,US,5.00,{day}11:29:00Z\n,Acme,USD,5.00,{day}12:00:00Z\n,Acme,USD,7.00,yesterday\n",
    )
    write_file("s", "{header}k,Acme,USD,5.00,{day}11:30:00Z\n,Acme,USD,5.00,{day}12:30:00Z\n")
    expect_counts("--memory 32M", 1, "ambiguous 1 2, rejected 2 0")
    expect rows_of("ambiguous") == [
      "1,close_in_time,settlement,Acme,USD,500,2,{day}11:30:00Z,k,yes",
      "1,close_in_time,gateway,Acme,USD,500,3,{day}12:00:00Z,,no",
      "1,close_in_time,settlement,Acme,USD,500,3,{day}12:30:00Z,,no",
    ]
  })
}

test "a rejected line is no copy of a payment, and no part of a trail" with scenarios {
  with_samples(() => {
    write_file("g", export_of(["a 10.00", "b 100.00"], paid_at))
    no_offset = "2027-01-05T02:00:00"
    write_file(
      "s",
      "{header}a,Acme,USD,10.00,{settled_at}\na,Acme,USD,10.00,{no_offset}\n"
        + "b,Acme,USD,60.00,{settled_at}\nb,Acme,USD,40.00,{no_offset}\n",
    )
    expect_counts("", 1, "exact 1 1, differing 1 1, rejected 0 2")
  })
}

// `counts` has the gateway's and the settlement's rejected lines, in the message's words.
fn expect_stops(options: Str, counts: Str, limit: Str) {
  _ = run_command("g s --out unlimited")
  expect run_command("g s --out out {options}") == CommandResult {
    exit_code: 2,
    stderr: "reconcile: rejected {counts} lines, over --max-rejected {limit}; see rejected.csv\n",
  }

  expect read_file("out/rejected.csv") == read_file("unlimited/rejected.csv")
  for name in Outcome.all.map(outcome => "{outcome}") + ["totals"] {
    expect (read_file("out/{name}.csv") is not none) == (name == "rejected")
  }
}

test "--max-rejected counts both exports together, and allows exactly that many" with scenarios {
  with_samples(() => {
    write_file("g", export_of(["a 10.00", "b 20.00", "c 30.005"], paid_at))
    no_offset = "b,Acme,USD,20.00,2027-01-05T02:00:00\nc,Acme,USD,30.00,2027-01-05T02:00:00\n"
    write_file("s", export_of(["a 10.00"], settled_at) + no_offset)
    expect_stops("--max-rejected 2", "1 gateway and 2 settlement", "2")

    ended = run_command("g s --out out --max-rejected 3")
    expect ended == run_command("g s --out unlimited") and ended.exit_code == 1
    expect counts_in(ended.stdout) == "exact 1 1, missing 1 0, rejected 1 2"

    // This time the folder has a whole run's results.
    expect_stops("--max-rejected 000000000000000002", "1 gateway and 2 settlement", "2")
  })
}

test "lines that only fail to match aren't rejected" with scenarios {
  with_samples(() => {
    expect_summary(
      "--max-rejected 0 --fee 0.30",
      ["a 10.00", "b 20.00"],
      ["a 10.00", "b 19.70"],
      0,
      "exact 1 1, explained 1 1",
    )

    expect_summary(
      "--max-rejected 0",
      ["a 10.00", "b 20.00", "c 30.00"],
      ["a 10.00", "a 10.00", "b 19.70"],
      1,
      "differing 1 1, ambiguous 1 2, missing 1 0",
    )
  })
}

test "an export with only its header passes for a whole one" with scenarios {
  with_samples(
    () => expect_summary("--max-rejected 0", ["a 10.00", "b 20.00"], [], 1, "missing 2 0")
  )
}

test "--max-rejected counts a line whatever it's rejected for, even past the limit" with scenarios {
  with_samples(() => {
    write_file("g", "{export_of(["a 10.00"], paid_at)}\nb,Acme,USD,20.00,{paid_at}\n")
    write_file("s", export_of(["a 10.00", "b 20.00"], settled_at))
    expect_stops("--max-rejected 0", "1 gateway and 0 settlement", "0")

    write_file("g", export_of(["a 10.00"], paid_at))
    first = export_of(["a,,USD,10.00", "b,Acme,US,20.00", "a 10.00"], settled_at)
    write_file("s", "{first}c,Acme,USD,30.00\nd,Acme,USD,ten,{settled_at}\n")
    expect_stops("--max-rejected 1 --memory 32M", "0 gateway and 4 settlement", "1")
  })
}

test "a run that stops prints its counts and its limit in plain digits" with scenarios {
  with_samples(() => {
    write_file("s", header + "\n".repeat(1000))
    expect_stops("--max-rejected 1000", "1 gateway and 1000 settlement", "1000")
  })
}

test "--max-rejected may have 18 digits" with scenarios {
  with_samples(() => {
    write_file("g", "{export_of(["a 10.00"], paid_at)}b,Acme,USD,20.00,yesterday\n")
    write_file("s", export_of(["a 10.00"], settled_at))
    expect_counts("--max-rejected 999999999999999999", 1, "exact 1 1, rejected 1 0")
  })
}

test "a --max-rejected that isn't 1 to 18 digits is refused, and nothing is created"
    with scenarios {
  limit = each(
    " 5%",
    " -1",
    " -0",
    " +1",
    " 1.0",
    " 1e3",
    " 1,000",
    " 1_000",
    " 0x1",
    " ٣",
    "=",
    "",
    " 1000000000000000000",
    " 0000000000000000001",
  )
  with_samples(() => {
    expect_refused("g s -o out --max-rejected{limit}", "--max-rejected")
    main_host().edit_disk(disk => { expect not disk.folders.has("out") })
  })
}

test "the help gives --max-rejected" with scenarios {
  with_samples(() => {
    expect run_command("--help").stdout.contains("--max-rejected N")
  })
}
