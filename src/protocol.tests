expect parse("PUBLISH  hitched T7\tR2 ") == :publish(facts.of(["hitched", "T7", "R2"]))
expect parse("WITHDRAW hold MX/44-B") == :withdraw(facts.of(["hold", "MX/44-B"]))
expect parse("PING") == :ping
expect parse("PING twice") fails :bad_arguments
expect parse("publish hold T7") fails :unknown_command
expect parse("") fails :unknown_command

test "a fact has 1 to 16 words, and doesn't begin with not" {
  expect parse("PUBLISH{" a".repeat(16)}") is :publish(_)
  expect parse("PUBLISH tractor not ready") is :publish(_)
  expect parse("PUBLISH{each("", " a".repeat(17), " not ready", " NOT ready")}") fails :bad_fact
}

test "a word can't pass for a part of the protocol" {
  expect parse("PUBLISH {"a".repeat(64)}") is :publish(_)
  word = each("?x", "_", "a,b", "a=b", "José", "a\u{1b}b", "a".repeat(65))
  expect parse("PUBLISH hold {word}") fails :bad_word
}

test "any line is parsed or rejected" (line: List<u8>) {
  _ = parse(concat([each("", "PUBLISH ", "WITHDRAW "), line])) catch _ {}
}
