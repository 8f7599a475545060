// Reads requests and writes replies. README.md describes the protocol.
import ./facts { Fact }
import ./rejection { Rejection }

pub const max_line_size = 4_096
const max_word_size = 64
const max_words = 16

pub type Request = publish(Fact) | withdraw(Fact) | ping

pub fn parse(line: [u8]) -> Request {
  text = line.utf8_lossy()
  words = text.words().list()
  command = words.first() else fail Rejection.unknown_command
  arguments = words[1..]
  match command {
    "PUBLISH" => :publish(parse_fact(arguments))
    "WITHDRAW" => :withdraw(parse_fact(arguments))
    "PING" => if arguments.is_empty() { :ping } else { fail Rejection.bad_arguments }
    else => fail Rejection.unknown_command
  }
}

fn parse_fact(words: [Str]) -> Fact {
  check_shape(words)
  for word in words { check_word(word) }
  facts.of(words)
}

// No pattern could ask for a fact that began with "not".
fn check_shape(words: [Str]) {
  if not 1 <= words.size <= max_words or is_not(words[0]) { fail Rejection.bad_fact }
}

fn is_not(word: Str) -> Bool { word.equals_no_case_ascii("not") }

// Words are ASCII, so that two that look the same are the same. They leave out the characters that
// the protocol uses, so that a word can't pass for anything else in an announcement.
fn check_word(word: Str) {
  is_valid = 1 <= word.size <= max_word_size and word != "_" and word.bytes.all(is_word_byte)
  if not is_valid { fail Rejection.bad_word }
}

fn is_word_byte(byte: u8) -> Bool {
  byte.is_letter() or byte.is_digit() or byte is '-' | '_' | '.' | ':' | '/' | '@' | '+' | '#'
}

pub fn rejection_line(reason: Rejection) -> Text { "ERR {reason.code} {reason.explanation}\n" }
