// The facts that jobs have, which are `taken word job`, found by their word or by their job.
import ./facts { Fact }
import ./sorted_facts { SortedFacts }

pub fn fact(word: Text, job: Text) -> Fact { Frozen.of(["taken", word, job]) }

// Whether only a job may have this fact.
pub fn is_reserved(candidate: Fact) -> Bool { candidate.size > 0 and candidate[0] == "taken" }

// With Tables, a crowd of jobs would still take up other facts' room after it had gone.
pub type Taken {
  by_word: SortedFacts<Frozen<Text>> = SortedFacts(),
  by_job: SortedFacts<Frozen<Text>> = SortedFacts(),
}

pub fn Taken.new() -> Taken { Taken {} }

// Returns the job that has this word.
pub fn Taken.holder(self, word: Text) -> Text? {
  first = try @by_word.facts_of(Frozen.of(word)).first()
  first[2]
}

// Returns the job's facts, in order.
pub fn Taken.facts_of(self, job: Text) -> List<Fact> { @by_job.facts_of(Frozen.of(job)) }

pub fn Taken.add(edit self, added: Fact) {
  require added.size == 3

  @by_word.add((Frozen.of(added[1]), added))
  @by_job.add((Frozen.of(added[2]), added))
}

pub fn Taken.remove(edit self, removed: Fact) {
  require removed.size == 3

  @by_word.remove((Frozen.of(removed[1]), removed))
  @by_job.remove((Frozen.of(removed[2]), removed))
}
