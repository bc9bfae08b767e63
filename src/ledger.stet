// What all the lanes count together.
import ./payment { Side }
import ./totals { Postings, Totals }

pub locked port Ledger = Books { post, rejected_lines, groups, add_groups, close }

pub type Books { sums: Totals, group_count: Int = 0 }

pub fn Books.new() -> Books { Books { sums: Totals.new() } }

pub fn Books.post(edit self, postings: Postings) { @sums.add_all(postings) }

pub fn Books.rejected_lines(self, side: Side) -> Int { @sums.lines(side, :rejected) }

// How many ambiguous groups the finished buckets have.
pub fn Books.groups(self) -> Int { @group_count }

pub fn Books.add_groups(edit self, count: Int) { @group_count += count }

pub fn Books.close(edit self) -> Totals { replace(edit @sums, Totals.new()) }
