// Decides which kinds a hub lends to its shards, and knows which of them the shards may still have.
// Callers carry the terms to the shards one at a time, so a shard may be behind.
//
// Times are on the hub's clock, which counts arrivals there.
import ./masks { Mask }
import ./shard { Terms, shard_count }

// A loan is *poor* if the shards admitted too few to make up for lending and recalling it. After
// several in a row, nothing more is lent for a period. This affects only speed.
const fair_admissions = shard_count * 3 / 2
const max_poor_loans = 3
internal const usual_period = 4096

internal type Lender {
  internal readonly terms: Terms,
  internal readonly maybe_lent: Mask,
  last_loan: Int = 0,  // The epoch of the last terms that added a kind.
  period: Size,
  recalls: Size = 0,  // Those under way. Nothing is lent meanwhile, or one might never finish.
  recalls_expire: Int = 0,  // In case their callers have been stopped.
  poor_loans: Int = 0,
  rests_until: Int = 0,
  history: ProofOnly<List<Mask>>,  // The kinds of each epoch's terms.
}
  claim @history.size == @terms.epoch + 1 and 0 <= @last_loan <= @terms.epoch
  claim @has_given(@terms)
  // Since the last loan, terms have only taken kinds away.
  claim every later in @last_loan..@history.size {
    every earlier in @last_loan..later { is_within(@history[later], @history[earlier]) }
  }
  // Only the end of a recall lets it forget about a shard that's behind.
  claim every method except [finish_recall] { @still_accounts_for(old self, from: 0) }

spec fn is_within(part: Mask, whole: Mask) -> Bool {
  every bit in 0..64 {
    if has_bit(part, bit) { has_bit(whole, bit) }
  }
}

spec fn Lender.has_given(self, terms: Terms) -> Bool { @history.get(terms.epoch) == terms.kinds }

// Whether all that a shard may admit counts as lent, if it's on this epoch's terms or later ones.
spec fn Lender.accounts_for(self, epoch: Int) -> Bool {
  every later, kinds in @history {
    if later >= epoch { is_within(kinds, @maybe_lent) }
  }
}

spec fn Lender.still_accounts_for(self, before: Lender, from: Int) -> Bool {
  before.history.is_prefix_of(@history) and every epoch in from..before.history.size {
    if before.accounts_for(epoch) { @accounts_for(epoch) }
  }
}

internal fn Lender.new(kinds: Mask, period: Size) -> Lender {
  claim result.accounts_for(0)

  Lender {
    terms: Terms { epoch: 0, kinds },
    maybe_lent: kinds,
    period,
    history: proof_only([kinds]),
  }
}

internal fn Lender.may_have_lent(self, kinds: Mask) -> Bool { @maybe_lent & kinds != 0 }

// Returns terms to take to every shard, and then to `finish_recall`.
internal fn Lender.start_recall(edit self, kinds: Mask, clock: Int) -> Terms {
  claim @has_given(result) and result.kinds & kinds == 0

  if @terms.kinds & kinds != 0 {
    @terms = Terms { epoch: @terms.epoch + 1, kinds: @terms.kinds & ~kinds }
    @history = proof_only(@history + [@terms.kinds])
  }

  @recalls += 1
  @recalls_expire = clock + @period
  @terms
}

internal fn Lender.finish_recall(edit self, terms: Terms, admissions: Int, clock: Int) {
  // Every shard is on these terms or later ones by now. That's enough, however late this call is.
  claim if (old self).has_given(terms) { @still_accounts_for(old self, from: terms.epoch) }

  if terms.epoch < @last_loan { return }  // It expired, and `recalls` no longer counts it.
  @recalls -= 1
  @maybe_lent &= terms.kinds
  @poor_loans = if admissions < fair_admissions { @poor_loans + 1 } else { 0 }
  if @poor_loans >= max_poor_loans { @rests_until = clock + @period }
}

// `kinds` has all that may be lent now. Returns new terms to take to every shard, if any are due.
internal fn Lender.lend(edit self, kinds: Mask, clock: Int) -> Terms? {
  claim if result is some(terms) { @has_given(terms) and terms.kinds == kinds }

  if kinds & ~@terms.kinds == 0 or clock < @rests_until { return none }
  if @recalls > 0 and clock < @recalls_expire { return none }
  @terms = Terms { epoch: @terms.epoch + 1, kinds }
  @history = proof_only(@history + [kinds])
  @maybe_lent |= kinds
  (@last_loan, @recalls) = (@terms.epoch, 0)
  @terms
}
