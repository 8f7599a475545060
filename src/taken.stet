// The facts that jobs have, which are `taken word job`, found by their word or by their job.
import fnv
import ./facts { Fact }
import ./sorted_facts { SortedFacts }

pub fn fact(word: Text, job: Text) -> Fact {
  require facts.is_plain(word) and facts.is_plain(job)

  claim is_of(result, job) and word_of(result) == word

  Fact(["taken", word, job])
}

pub spec fn is_of(each: Fact, job: [u8]) -> Bool {
  each.words().size == 3 and each.words()[0] == "taken" and job_of(each) == job
}

pub spec fn word_of(each: Fact) -> [u8] { each.words().get(1) else [] }

pub spec fn job_of(each: Fact) -> [u8] { each.words().get(2) else [] }

// Only a job may have such a fact.
pub spec fn begins_with_taken(candidate: Fact) -> Bool { candidate.words().first() == "taken" }

pub fn is_reserved(candidate: Fact) -> Bool {
  claim result == begins_with_taken(candidate)

  candidate.begins_with("taken")
}

// With Tables, a crowd of jobs would still take up other facts' room after it had gone. The same
// goes for copies of their words, so the keys are hashes.
pub type Taken {
  by_word: SortedFacts<u64> = SortedFacts(),
  by_job: SortedFacts<u64> = SortedFacts(),
}
  claim every key: u64, each: Fact {
    @by_word.has((key, each)) == (@has(each) and key == key_of(word_of(each)))
      and @by_job.has((key, each)) == (@has(each) and key == key_of(job_of(each)))
  }

spec fn key_of(word: [u8]) -> u64 {
  opaque
  if word.size <= Size.max_items() { fnv.hash_64(word) } else { 0 }
}

fn hash(word: Str) -> u64 {
  claim result == key_of(word)

  fnv.hash_64(word)
}

pub spec fn Taken.has(self, each: Fact) -> Bool {
  each.words().size == 3 and @by_job.has((key_of(job_of(each)), each))
}

pub fn Taken.new() -> Taken {
  claim every each: Fact { not result.has(each) }

  Taken {}
}

// Returns the job that has this word.
pub fn Taken.holder(self, word: Text) -> Text? {
  claim (result is none) == every each: Fact { not @has(each) or word_of(each) != word }
  claim if result is some(job) {
    any each: Fact { @has(each) and word_of(each) == word and job_of(each) == job }
  }

  for each in @by_word.facts_of(hash(word)) {
    if each.word(1) == word { return each.word(2) }
  }

  none
}

pub fn Taken.has_job(self, job: Text) -> Bool {
  claim result == any each: Fact { @has(each) and job_of(each) == job }

  owned = @facts_of(job)
  not owned.is_empty()
}

// Returns the job's facts, in order.
pub fn Taken.facts_of(self, job: Text) -> List<Fact> {
  claim every each: Fact { result.has(each) == (@has(each) and job_of(each) == job) }
  claim facts.are_in_order(result)

  @by_job.facts_of(hash(job)).filter(each => each.word(2) == job)
}

pub fn Taken.add(edit self, added: Fact) {
  proved require added.words().size == 3

  claim every each: Fact { @has(each) == (each == added or (old self).has(each)) }

  @by_word.add((hash(added.word(1)), added))
  @by_job.add((hash(added.word(2)), added))
}

pub fn Taken.remove(edit self, removed: Fact) {
  claim every each: Fact { @has(each) == (each != removed and (old self).has(each)) }

  @by_word.remove((hash(removed.word(1)), removed))
  @by_job.remove((hash(removed.word(2)), removed))
}
