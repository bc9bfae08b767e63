// Ties the records that a walk really has to the proofs about the rules.
part of walk

spec fn spot_of(record: [u8]) -> Spot {
  Spot { key: records.key_of(record), time: min(records.time_of(record), 1 << 58) }
}

spec fn spots_of(cursor: Cursor) -> List<Spot> {
  cursor.batch.strings().map(record => spot_of(record))
}

spec fn view_of(cursor: Cursor) -> View {
  (spots, at) = (spots_of(cursor), cursor.at)
  View { previous: spots.get(at - 1), head: spots.get(at), next: spots.get(at + 1) }
}

// Round 1 takes no account of time.
spec fn Walk.files(self, sweep: Sweep) -> Files {
  Files {
    rule: if sweep == :closest_in_time { :closest_partner } else { :only_partner },
    window: if sweep == :same_reference { Int.max_value() } else { @window.micros() },
    gateway: spots_of(@cursors[0]),
    settlement: spots_of(@cursors[1]),
  }
}

// Whether the sweep's rule gives this step.
spec fn Walk.calls_for(self, sweep: Sweep, step: Step) -> Bool {
  files = @files(sweep)
  step == files.rule.step(view_of(@cursors[0]), view_of(@cursors[1]), files.window)
}

// Whether the cursor has a whole bucket, of records that came back from the disk in good form.
spec fn has_whole_bucket(cursor: Cursor, order: records.Order) -> Bool {
  cursor.is_in_memory()
    and every record in cursor.batch.strings() { records.is_well_formed(record, order) }
}

spec fn Walk.has_whole_buckets(self, sweep: Sweep) -> Bool {
  has_whole_bucket(@cursors[0], sweep.order) and has_whole_bucket(@cursors[1], sweep.order)
}

pub spec fn Walk.is_at_start(self) -> Bool {
  @cursors[0].is_at_start() and @cursors[1].is_at_start()
}

pub spec fn Walk.is_on_course(self, sweep: Sweep) -> Bool {
  not @has_whole_buckets(sweep) or @files(sweep).is_in_step(@cursors[0].at, @cursors[1].at)
}

// The step is the rule's. With whole buckets, it's also right by all the payments in them.
spec fn Walk.should_take(self, sweep: Sweep, step: Step) -> Bool {
  @calls_for(sweep, step)
    and (not @has_whole_buckets(sweep)
      or @files(sweep).is_right(step, @cursors[0].at, @cursors[1].at))
}

spec fn Walk.is_past(self, earlier: Walk, gateway: Int, settlement: Int) -> Bool {
  @window == earlier.window
    and @cursors[0].is_past(earlier.cursors[0], gateway)
    and @cursors[1].is_past(earlier.cursors[1], settlement)
}

spec fn Walk.head_string(self, side: Side) -> [u8] {
  @cursors[Int(side)].batch.strings().get(@cursors[Int(side)].at) else []
}

// Whether these are the head's fields, but for the flag that other_file.stet sets.
spec fn Walk.is_head(self, fields: records.Fields, side: Side, order: records.Order) -> Bool {
  records.reads_as(
    @head_string(side),
    records.Fields { ..fields, is_reference_in_other_file: false },
    order,
  )
    or records.reads_as(
      @head_string(side),
      records.Fields { ..fields, is_reference_in_other_file: true },
      order,
    )
}

proof fn bucket_is_in_order(cursor: Cursor, order: records.Order) {
  spec (strings, spots) = (cursor.batch.strings(), spots_of(cursor))

  require has_whole_bucket(cursor, order)

  claim pairing.is_in_order(spots)

  prove every later in 0..spots.size {
    every earlier in 0..later { not pairing.is_before(spots[later], spots[earlier]) }
  } by {
    records.bytes_sort_by_key_and_time(strings[earlier], strings[later], order)
  }
}

proof fn rule_is_right(walk: Walk, sweep: Sweep, step: Step) {
  spec (gateway, settlement) = (walk.cursors[0], walk.cursors[1])
  spec files = walk.files(sweep)

  require walk.is_on_course(sweep), walk.calls_for(sweep, step), not walk.is_done()

  claim walk.should_take(sweep, step)
  claim if walk.has_whole_buckets(sweep) {
    files.is_in_step(gateway.at + step.passes(:gateway), settlement.at + step.passes(:settlement))
  }

  if walk.has_whole_buckets(sweep) {
    // The batch is sorted by bytes, and the rules need it sorted by key and time.
    bucket_is_in_order(gateway, sweep.order)
    bucket_is_in_order(settlement, sweep.order)
    pairing.each_step_is_right(
      files,
      gateway.at,
      view_of(gateway),
      settlement.at,
      view_of(settlement),
    )
  }
}

// Whether the head has this key, and differs from both its neighbors within that many bytes.
spec fn stands_out_with(cursor: Cursor, key: [u8]) -> Bool {
  (strings, at) = (cursor.batch.strings(), cursor.at)
  0 < at < strings.size - 1
    and records.key_of(strings[at]) == key
    and not block.agree(strings[at - 1], strings[at], key.size)
    and not block.agree(strings[at], strings[at + 1], key.size)
}

proof fn plain_pair_is_the_rules(walk: Walk, key: [u8]) {
  require stands_out_with(walk.cursors[0], key), stands_out_with(walk.cursors[1], key)
  claim walk.calls_for(:same_reference, :pair)
}
