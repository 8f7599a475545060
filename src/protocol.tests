import ./helpers { fact }

expect parse("PUBLISH  hitched T7\tR2 ") == :for_board(:publish(fact("hitched T7 R2"), none))
expect parse("PUBLISH slot R2 ttl=1h30m") == :for_board(:publish(fact("slot R2"), 90m))
expect parse("PUBLISH slot R2 ttl={each("", "30", "0s", "-1s", "1ns", "soon")}") fails :bad_ttl
expect parse("PUBLISH ttl=1s") fails :bad_fact
expect parse(each("PUBLISH ttl=1s slot R2", "WITHDRAW slot R2 ttl=1s")) fails :bad_word
expect parse("WITHDRAW hold MX/44-B") == :for_board(:withdraw(fact("hold MX/44-B")))
expect parse("PING") == :for_board(:ping)
expect parse("SUBSCRIBE ok a ?x,b ?x") == :for_desk(:subscribe("ok", parse_query("a ?x, b ?x")))
expect parse("UNSUBSCRIBE ok") == :for_desk(:unsubscribe("ok"))
expect parse("SUBSCRIBE a=b driver ?d") fails :bad_word

expect parse(
  each("PING twice", "SUBSCRIBE ok", "UNSUBSCRIBE", "UNSUBSCRIBE a b")
) fails :bad_arguments

expect parse("publish hold T7") fails :unknown_command
expect parse("") fails :unknown_command

test "a fact has 1 to 16 words, and doesn't begin with not" {
  expect parse("PUBLISH{" a".repeat(16)}") is :for_board(:publish(_, _))
  expect parse("PUBLISH tractor not ready") is :for_board(:publish(_, _))
  expect parse("PUBLISH{each("", " a".repeat(17), " not ready", " NOT ready")}") fails :bad_fact
}

test "a word can't pass for a part of the protocol" {
  expect parse("PUBLISH {"a".repeat(64)}") is :for_board(:publish(_, _))
  word = each("?x", "_", "a,b", "a=b", "José", "a\u{1b}b", "a".repeat(65))
  expect parse("PUBLISH hold {word}") fails :bad_word
}

test "a * can only be the last of a pattern's words, and not the only one" {
  expect parse(
    "SUBSCRIBE s {each("hold * R2", "hold * *", "hold R*", "*", "a, not *")}"
  ) fails :bad_word
  expect parse(each("PUBLISH hold *", "WITHDRAW hold *", "SUBSCRIBE * hold")) fails :bad_word
}

test "a * counts among a pattern's 16 words" {
  start = each("SUBSCRIBE s", "SUBSCRIBE s b, not")
  expect parse("{start}{" a".repeat(15)} *") is :for_desk(:subscribe(_, _))
  expect parse("{start}{" a".repeat(16)} *") fails :bad_fact
}

expect parse("TAKE J s y=b x=a ttl=10m")
  == :for_desk(:take_load("J", "s", Map.of_pairs([("x", "a"), ("y", "b")]), 10m))

test "a TAKE has 1 to 16 variables, besides its ttl" {
  (pairs, ttl) = (List.filled_by(17, n => " v{n}=a"), each("", " ttl=1s"))
  expect parse("TAKE J s{pairs[..each(1, 16)].join("")}{ttl}") is :for_desk(:take_load(_, _, _, _))
  expect parse("TAKE J s{pairs[..each(0, 17)].join("")}{ttl}") fails :bad_arguments
}

test "a TAKE's form is checked first, then its words, and then its ttl" {
  expect parse(each("TAKE", "TAKE J", "TAKE J ttl=1s")) fails :bad_arguments
  expect parse("TAKE J* s* {each("x=_ y", "?x=a ?x=b", "x=_ ttl=1s")} ttl=0s") fails :bad_arguments
  expect parse(
    "TAKE {each("J* s x=a", "J s=t x=a", "J s =a", "J s x=", "J s x=a=b")} ttl=0s"
  ) fails :bad_word
}

expect parse("PURGE R2") == :for_board(:purge("R2"))
expect parse("PURGE {each("ttl=1s", "R2,", "a".repeat(65))}") fails :bad_word

expect parse("RELEASE J") == :for_board(:release("J"))
expect parse("RENEW J ttl=10m") == :for_board(:renew("J", 10m))
expect parse(each("RELEASE", "RELEASE J K", "RELEASE J ttl=1s")) fails :bad_arguments
expect parse("RENEW {each("J", "J 10m", "ttl=1s J", "J x=a ttl=1s")}") fails :bad_arguments
expect parse(each("RELEASE J*", "RENEW J* ttl=soon")) fails :bad_word
expect parse("RENEW J ttl=soon") fails :bad_ttl

test "any line is parsed or rejected" (line: List<u8>) {
  _ = parse(concat([
    each("", "PUBLISH ", "WITHDRAW ", "SUBSCRIBE ok ", "TAKE J s ", "TAKE J s x="),
    line,
  ])) catch _ {}
}

test "a negated pattern may be written before the patterns that give it its variables" {
  query = parse_query("NOT hold ?t _,driver ?d , assigned ?d ?t")
  expect query.names == ["d", "t"]
  expect query.conditions.map(condition => condition.is_negated) == [false, false, true]
}

expect parse_query("tractor ?tractor, not hold ?tracter") fails :unbound_variable
expect parse_query("not closed bridge") fails :nothing_to_match
expect parse_query(each("", "tractor ?t,", "tractor ?t, not", "a, not not b")) fails :bad_fact
expect parse_query(each("tractor ?", "tractor ?_", "tractor ??t")) fails :bad_variable
expect parse_query("tractor t=7") fails :bad_word
expect parse_query("a{", a".repeat(15)}").conditions.size == 16
expect parse_query("a{", a".repeat(16)}") fails :too_many_patterns

expect reply_line(Rejection.already_taken("R2", "J1")) == "ERR already-taken R2 J1\n"

test "a match's variables are written in alphabetical order, and so are the matches" {
  matches = Set<Values>.of([["T1", "bo"], ["T2", "ana"]])
  var lines = ""
  each_as_bindings(["t", "d"], matches, bindings => lines.add(match_line("ok", bindings)))
  expect lines == "MATCH ok d=ana t=T2\nMATCH ok d=bo t=T1\n"
}
