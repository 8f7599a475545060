// The facts that jobs have, which are `taken word job`, found by their word or by their job.
import ./facts { Fact }
import ./sorted_facts { SortedFacts }

pub fn fact(word: Text, job: Text) -> Fact { Frozen.of(["taken", word, job]) }

// Whether only a job may have this fact.
pub fn is_reserved(candidate: Fact) -> Bool { candidate.size > 0 and candidate[0] == "taken" }

// With Tables, a crowd of jobs would still take up other facts' room after it had gone.
pub type Taken {
  by_word: SortedFacts<Frozen<Text>> = SortedFacts(),
  by_job: SortedFacts<Frozen<Text>> = SortedFacts(),
}
  claim every key: Frozen<Text>, each: Fact {
    @by_word.has((key, each)) == (@has(each) and key == Frozen.of(each[1]))
      and @by_job.has((key, each)) == (@has(each) and key == Frozen.of(each[2]))
  }

pub spec fn Taken.has(self, each: Fact) -> Bool {
  each.size == 3 and @by_job.has((Frozen.of(each[2]), each))
}

pub fn Taken.new() -> Taken {
  claim every each: Fact { not result.has(each) }

  Taken {}
}

// Returns the job that has this word.
pub fn Taken.holder(self, word: Text) -> Text? {
  claim (result is none) == every each: Fact { not @has(each) or each[1] != word }
  claim if result is some(job) {
    any each: Fact { @has(each) and each[1] == word and each[2] == job }
  }

  first = try @by_word.facts_of(Frozen.of(word)).first()
  first[2]
}

pub fn Taken.has_job(self, job: Text) -> Bool {
  claim result == any each: Fact { @has(each) and each[2] == job }

  owned = @facts_of(job)
  not owned.is_empty()
}

// Returns the job's facts, in order.
pub fn Taken.facts_of(self, job: Text) -> List<Fact> {
  claim every each: Fact { result.has(each) == (@has(each) and each[2] == job) }
  claim facts.are_in_order(result)

  @by_job.facts_of(Frozen.of(job))
}

pub fn Taken.add(edit self, added: Fact) {
  require added.size == 3

  claim every each: Fact { @has(each) == (each == added or (old self).has(each)) }

  @by_word.add((Frozen.of(added[1]), added))
  @by_job.add((Frozen.of(added[2]), added))
}

pub fn Taken.remove(edit self, removed: Fact) {
  require removed.size == 3

  claim every each: Fact { @has(each) == (each != removed and (old self).has(each)) }

  @by_word.remove((Frozen.of(removed[1]), removed))
  @by_job.remove((Frozen.of(removed[2]), removed))
}
