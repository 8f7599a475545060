// Why a purge's rounds add up to the whole purge.
part of purges

// A round has withdrawn the batch's facts up to `end`.
proof fn round_carries_on(purge: Purge, earlier: Board, later: Board, batch: Batch, end: Int) {
  require purge.is_undisturbed(earlier) and identical(purge.batch, some(batch))
  require batch.done < end <= batch.facts.size
  require later.has_lost(earlier, batch.facts[batch.done..end])

  spec lost = batch.facts[batch.done..end]
  claim every fact: Fact {
    lost.has(fact)
      == (is_left(earlier, batch.word, fact) and fact.words() <= batch.facts[end - 1].words())
  }

  claim spares_the_rest(later, earlier, batch.word)
  claim purge.before is some(before)
    and is_partly_purged(later, before, batch.word, purge.lost + lost)

  prove every fact: Fact {
    lost.has(fact)
      == (is_left(earlier, batch.word, fact) and fact.words() <= batch.facts[end - 1].words())
  }

  prove is_partly_purged(later, earlier, batch.word, lost)
  if purge.before is some(before) {
    rounds_add_up(before, earlier, later, batch.word, purge.lost, lost)
  }
}

proof fn rounds_add_up(
  start: Board,
  middle: Board,
  end: Board,
  word: Text,
  earlier: [Fact],
  later: [Fact],
) {
  require is_partly_purged(middle, start, word, earlier)
    and is_partly_purged(end, middle, word, later)

  claim is_partly_purged(end, start, word, earlier + later)

  prove end.has_lost(start, earlier + later)
}
