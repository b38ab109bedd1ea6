data Entry { shard: u8, held: u8, others: u8, is_loan: Bool }

test "it answers as a list of each shard's last report does" (entries: List<Entry>, asked: u8) {
  var ledger = Ledger.new(0xff), model = [Usage {}; shard_count]
  for entry in entries {
    shard = Int(entry.shard) % shard_count
    if entry.is_loan {
      ledger.lend(shard, entry.others)
      model[shard].in_use |= entry.others
    } else {
      model[shard] = Usage { held: entry.held, in_use: entry.held | entry.others }
      ledger.record(shard, model[shard])
    }

    var in_use: Mask = 0, using: ShardSet = 0, is_held = false
    for other, usage in model {
      in_use |= usage.in_use
      if usage.in_use & asked != 0 { using |= bit_of(other) }
      if other != shard and usage.held & asked != 0 { is_held = true }
    }

    expect ledger.in_use == in_use and ledger.shards_using(asked) == using
    expect ledger.is_held_outside(shard, asked) == is_held
  }
}
