// Decides which kinds a hub lends to its shards, and knows which of them the shards may still have.
// Callers carry the terms to the shards one at a time, so a shard may be behind.
//
// Times are on the hub's clock, which counts arrivals there.
import ./masks { Mask }
import ./shard { Terms, shard_count }

// A loan is *poor* if the shards admitted too few to make up for lending and recalling it. After
// several in a row, nothing more is lent for a period. This affects only speed.
const fair_admissions = shard_count * 3 / 2
const max_poor_loans = 3
internal const usual_period = 4096

// Names one recall. A lender never gives the same one twice.
internal type RecallId = Int

internal type Lender {
  internal readonly terms: Terms,
  internal readonly maybe_lent: Mask,
  period: Size,
  internal readonly recalls: Map<RecallId, Terms> = Map(),  // Those under way.
  next_recall: RecallId = 0,
  poor_loans: Int = 0,
  rests_until: Int = 0,
  history: ProofOnly<List<Mask>>,  // The kinds of each epoch's terms.
}
  claim @history.size == @terms.epoch + 1 and @has_given(@terms)
  // While a recall is under way, terms only take kinds away. So one trip to the shards is enough.
  claim every id, terms in @recalls {
    id < @next_recall
      and @has_given(terms)
      and every later in terms.epoch..@history.size { is_within(@history[later], terms.kinds) }
  }
  // A recall lasts until its own caller ends it.
  claim every method except [finish_recall, give_up_recall] { @keeps_recalls(old self, none) }
  // Only the end of a recall lets it forget about a shard that's behind.
  claim every method except [finish_recall] { @still_accounts_for(old self, from: 0) }

spec fn is_within(part: Mask, whole: Mask) -> Bool {
  every bit in 0..64 {
    if has_bit(part, bit) { has_bit(whole, bit) }
  }
}

internal spec fn Lender.keeps_recalls(self, before: Lender, except: RecallId?) -> Bool {
  every id, terms in before.recalls { id == except or @recalls.get(id) == terms }
}

spec fn Lender.has_given(self, terms: Terms) -> Bool { @history.get(terms.epoch) == terms.kinds }

// Whether all that a shard may admit counts as lent, if it's on this epoch's terms or later ones.
spec fn Lender.accounts_for(self, epoch: Int) -> Bool {
  every later, kinds in @history {
    if later >= epoch { is_within(kinds, @maybe_lent) }
  }
}

spec fn Lender.still_accounts_for(self, before: Lender, from: Int) -> Bool {
  before.history.is_prefix_of(@history) and every epoch in from..before.history.size {
    if before.accounts_for(epoch) { @accounts_for(epoch) }
  }
}

internal fn Lender.new(kinds: Mask, period: Size) -> Lender {
  claim result.accounts_for(0)

  Lender {
    terms: Terms { epoch: 0, kinds },
    maybe_lent: kinds,
    period,
    history: proof_only([kinds]),
  }
}

internal fn Lender.may_have_lent(self, kinds: Mask) -> Bool { @maybe_lent & kinds != 0 }

// The caller takes `terms` to every shard, and then calls `finish_recall`.
internal fn Lender.start_recall(edit self, kinds: Mask) -> RecallId {
  claim not (old @recalls).has(result) and @recalls.get(result) == @terms
  claim @terms.kinds & kinds == 0

  if @terms.kinds & kinds != 0 {
    @terms = Terms { epoch: @terms.epoch + 1, kinds: @terms.kinds & ~kinds }
    @history = proof_only(@history + [@terms.kinds])
  }

  id = replace(edit @next_recall, @next_recall + 1)
  @recalls[id] = @terms
  id
}

internal fn Lender.finish_recall(edit self, id: RecallId, admissions: Int, clock: Int) {
  // Every shard is on the recall's terms or later ones by now, so only those count as lent.
  claim (old @recalls).get(id) is some(terms)
    and @still_accounts_for(old self, from: terms.epoch)
    and @maybe_lent & ~terms.kinds == 0
  claim not @recalls.has(id) and @keeps_recalls(old self, id)

  terms = @recalls.swap_remove(id) else panic("a recall is finished only once")
  @maybe_lent &= terms.kinds
  @poor_loans = if admissions < fair_admissions { @poor_loans + 1 } else { 0 }
  if @poor_loans >= max_poor_loans { @rests_until = clock + @period }
}

// It's for a caller that was stopped, and it's safe to repeat.
internal fn Lender.give_up_recall(edit self, id: RecallId) {
  claim not @recalls.has(id) and @keeps_recalls(old self, id)

  _ = @recalls.swap_remove(id)
}

// `kinds` has all that may be lent now. Returns new terms to take to every shard, if any are due.
internal fn Lender.lend(edit self, kinds: Mask, clock: Int) -> Terms? {
  claim if result is some(terms) { @has_given(terms) and terms.kinds == kinds }

  if kinds & ~@terms.kinds == 0 or clock < @rests_until or not @recalls.is_empty() { return none }
  @terms = Terms { epoch: @terms.epoch + 1, kinds }
  @history = proof_only(@history + [kinds])
  @maybe_lent |= kinds
  @terms
}
