import io
import system { FakeDisk }
import ./payment { Money, Payment }
import ./sorter { Sorter }

with Fs, Disk, FileInfo, FileControl = FakeDisk.new()

// Each payment is a reference and its cents.
fn sorted_by_reference(payments: [(Str, Int)]) -> Sorted {
  io.make_folders("scratch")
  var all = Block.new()
  for index, (reference, cents) in payments {
    money = Money { currency: ['U', 'S', 'D'], cents }
    payment = Payment { line: index + 2, reference, merchant: "m", money, time: 0, time_text: "" }
    all.add_with((edit out) => records.encode(payment, :by_reference, edit out))
  }

  limits = sorter.Limits { batch_bytes: 1000, merge_bytes: 1000, buffer_bytes: 100 }
  var sorting = Sorter.new("scratch", limits)
  sorting.add(all.bytes)
  sorting.finish("scratch")
}

fn decisions(gateway: [(Str, Int)], settlement: [(Str, Int)]) -> List<(Step, Int, Bool)> {
  var walk =
    Walk.new(sorted_by_reference(gateway), sorted_by_reference(settlement), :same_reference, 0s, 0)
  var all = List<Decision>(), passed = 0
  size = each(1, 1000)
  while walk.next_stretch(size) is some(stretch) {
    all.extend(stretch.decisions)
    passed += stretch.records.count
  }

  expect passed == gateway.size + settlement.size
  all.map(decision => (decision.step, decision.group, decision.is_reference_in_other_file))
}

test "a reference pairs only with itself, and copies make a group" {
  expect decisions([("b", 1), ("a", 1), ("b", 1)], [("aa", 1), ("a", 1), ("b", 1)]) == [
    (:pair, 0, false),
    (:alone(:settlement), 0, false),
    (:opens_group(:gateway), 1, true),
    (:joins_group(:gateway), 1, true),
    (:joins_group(:settlement), 1, true),
  ]
}

test "the same reference with another amount is left over, and flagged" {
  expect decisions([("a", 1)], [("a", 2)])
    == [(:alone(:gateway), 0, true), (:alone(:settlement), 0, true)]
}

test "payments with no reference are left over" {
  expect decisions([("", 1)], [("", 1)])
    == [(:alone(:gateway), 0, false), (:alone(:settlement), 0, false)]
}
