// Decides when a gate's hub takes in local operations itself, as *lodgers*. Shards cost memory, and
// they slow each wide operation, so they don't pay in a gate that's little used or that has many
// wide operations. This affects only speed, apart from one rule: all of a shard's callers are in
// the same section.
//
// Times are on the hub's clock, which counts arrivals.
import ./ledger { ShardSet }
import ./masks { bit_of }

// For a gate's first period, a caller that finds the hub empty lodges there.
internal const usual_period = 4096

// A *sweep* is a wide arrival that has to lock some shards. After `max_close_sweeps` in a row that
// are each within `close` of the last, the hub stops lending kinds to shards for a period.
const close = 16
const max_close_sweeps = 4

// `shards` covers those whose callers are lodging.
internal type Lodging {
  period: Size,
  shards: ShardSet = 0,
  last_sweep: Int = 0,
  close_sweeps: Int = 0,
  rests_until: Int = 0,
}

internal fn Lodging.new(period: Size) -> Lodging { Lodging { period } }

internal fn Lodging.is_resting(self, clock: Int) -> Bool { clock < @rests_until }

internal fn Lodging.count_sweep(edit self, clock: Int) {
  @close_sweeps = if clock - @last_sweep < close { @close_sweeps + 1 } else { 0 }
  @last_sweep = clock
  if @close_sweeps >= max_close_sweeps { @rests_until = clock + @period }
}

// Who is at the hub.
internal type Occupancy = empty | only_wide | has_lodgers

// Returns true if an arrival for a shard that isn't in use is to lodge.
internal fn Lodging.take_in(edit self, shard: Int, clock: Int, hub: Occupancy) -> Bool {
  if hub is not :has_lodgers { @shards = 0 }
  if @is_resting(clock) or (clock < @period and hub is :empty) { @shards |= bit_of(shard) }
  @shards & bit_of(shard) != 0
}
