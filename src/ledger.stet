// What all the lanes count together.
import ./totals { Postings, Totals }

pub locked port Ledger = Books { post, groups, add_groups, close }

pub type Books { sums: Totals, group_count: Int = 0 }

pub fn Books.new() -> Books { Books { sums: Totals.new() } }

pub fn Books.post(edit self, postings: Postings) { @sums.add_all(postings) }

// How many ambiguous groups the finished buckets have.
pub fn Books.groups(self) -> Int { @group_count }

pub fn Books.add_groups(edit self, count: Int) { @group_count += count }

pub fn Books.close(edit self) -> Totals { replace(edit @sums, Totals.new()) }
