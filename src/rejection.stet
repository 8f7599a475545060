// Why a request was rejected. A rejected request changes nothing.

pub table Rejection                    | code: Str                | explanation: Str {
  unknown_command                      | "unknown-command"        | "that isn't a command"
  bad_arguments                        | "bad-arguments"          | "the command has too many or too few arguments"
  bad_word                             | "bad-word"               | "a word has 1 to 64 of A-Z a-z 0-9 - _ . : / @ + #, and isn't just _"
  bad_fact                             | "bad-fact"               | "a fact or a pattern has 1 to 16 words, and the first can't be not"
  bad_ttl                              | "bad-ttl"                | "a ttl is a time above zero, such as 500ms, 90s or 1h30m"
  no_such_fact                         | "no-such-fact"           | "that fact isn't published, or it has expired"
  too_many_facts                       | "too-many-facts"         | "the broker has no room for another fact"
  reserved_fact                        | "reserved-fact"          | "only a job can have a fact that begins with taken"
  bad_variable                         | "bad-variable"           | "a variable is ? and then a word"
  unbound_variable                     | "unbound-variable"       | "a variable after not has to be in a plain pattern too"
  nothing_to_match                     | "nothing-to-match"       | "a subscription needs a pattern without not"
  too_many_patterns                    | "too-many-patterns"      | "a subscription has at most 16 patterns"
  name_in_use                          | "name-in-use"            | "this connection already has a subscription with that name"
  no_such_subscription                 | "no-such-subscription"   | "this connection has none with that name"
  too_many_subscriptions               | "too-many-subscriptions" | "a connection has at most 64"
  too_many_matches                     | "too-many-matches"       | "the patterns have over 100,000 combinations"
  no_such_variable                     | "no-such-variable"       | "the subscription has none with that name"
  no_match                             | "no-match"               | "no current match has those words"
  job_in_use                           | "job-in-use"             | "there's already a job with that name"
  no_such_job                          | "no-such-job"            | "there's none with that name, or it has ended"
  already_taken(word: Text, job: Text) | "already-taken"          | ""
}
