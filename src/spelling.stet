// Splits a line into words as a shell does, but refuses the slips in typing that would silently
// give it another meaning.
import shlex

pub data Line {
  words: List<Text>,
  typed: List<Str>,  // The same words, still with their quotes and backslashes.
  has_comment: Bool,
}

// What's wrong with a line, before its number is attached.
pub data Mistake { message: Text }

const blanks = ascii_set(" \t")
const signs = ascii_set("=~")

// In a word, these need no closer look.
const ordinary = ascii_set_where(c => c is '!'..='~' and c is not '\'' | '"' | '$' | '\\')

pub fn Line.new(text: Str) -> Line {
  var typed = List<Str>(), at = text.bytes.skip(0, blanks)
  while at < text.size and text[at] != '#' {
    word = first_word(text[at..])
    typed.push(word)
    at = text.bytes.skip(at + word.size, blanks)
  }

  words = shlex.split(text[..at]) else fail left_open()
  Line { words, typed, has_comment: at < text.size }
}

// Fails if the test's text, as it was typed, begins with a bare = or ~.
pub fn refuse_second_sign(test: Str) {
  if opening_quote(test) is not none { return }  // No other quote can open before the first sign.
  if test.bytes.find_in(signs) is some(at) and test.get(at + 1) is some(next) and signs.has(next) {
    mend = "keep just one = or ~, or quote the text"
    fail Mistake { message: "the test {test} has two signs: {mend}" }
  }
}

fn left_open() -> Mistake { Mistake { message: "a quote or a backslash is left open" } }

// Returns the word as it was typed, with its quotes and backslashes.
fn first_word(text: Str) -> Str {
  var at = text.bytes.skip(0, ordinary)
  while not is_word_end(text, at) {
    if opening_quote(text[at..]) is some(quote) { return quoted_word(text, at, quote) }
    refuse_look_alike(text, at)
    if text[at] == '\\' { at += 1 }
    (_, size) = text.bytes.decode_char(at) else fail left_open()
    at = text.bytes.skip(at + size, ordinary)
  }

  text[..at]
}

fn is_word_end(text: Str, at: Size) -> Bool { at == text.size or blanks.has(text[at]) }

// Fails if the character at `at`, which is part of a word, only looks like a space or a quote.
fn refuse_look_alike(text: Str, at: Size) {
  (c, _) = text.bytes.decode_char(at) else panic("a character starts here")
  if c.is_space() {
    mend = "type one in its place, or quote the text that has it"
    fail Mistake { message: "U+{Int(c).hex(4).upper_ascii()} isn't a plain space: {mend}" }
  }

  if c is '“' | '”' {
    mend = `type a straight " in its place, or quote the text that has it`
    fail Mistake { message: "{c} is a curly quote: {mend}" }
  }
}

table Quote | opening: Str | closing: u8 | has_escapes: Bool {
  single    | "'"          | '\''        | false
  double    | "\""         | '"'         | true
  dollar    | "$'"         | '\''        | true
}

fn opening_quote(text: Str) -> Quote? {
  Quote.all.first_where(quote => text.starts_with(quote.opening))
}

// Returns the text's first word, in which a quote opens at `start`.
fn quoted_word(text: Str, start: Size, quote: Quote) -> Str {
  if start > 0 and not signs.has(text[start - 1]) { fail misplaced_quote("opens", text, start) }
  var at = start + quote.opening.size
  loop {
    byte = text.get(at) else fail left_open()
    at += if byte == '\\' and quote.has_escapes { 2 } else { 1 }
    if byte == quote.closing { break }
  }

  if is_word_end(text, at) { return text[..at] }
  refuse_look_alike(text, at)
  fail misplaced_quote("closes", text, at)
}

fn misplaced_quote(verb: Str, text: Str, at: Size) -> Mistake {
  word = if text.bytes[at..].find_in(blanks) is some(more) { text[..at + more] } else { text }
  mend = "quote the whole text, or put a backslash before the quote"
  Mistake { message: "a quote {verb} inside the word {word}: {mend}" }
}
