// Splits a line into words as a shell does, but refuses the slips in typing that would silently
// give it another meaning. README.md lists them, and all their rules are here.
//
// `Line.new` refuses those that are slips on any line. The other two depend on what the line says,
// so script.stet calls `refuse_comment` and `refuse_second_sign` where they apply.
import unicode { nfc }
import ./word { Word }

pub type Line { pub readonly words: List<Word>, has_comment: Bool }

// What's wrong with a line, before its number is attached.
pub type Mistake { pub readonly message: Text }

// A message may quote a word as it was typed, so it has to be composed too.
pub fn Mistake.new(message: Str) -> Mistake { Mistake { message: nfc(message) } }

const blanks = ascii_set(" \t")
const signs = ascii_set("=~")

// In a word, these need no closer look.
const ordinary = ascii_set_where(c => c is '!'..='~' and c is not '\'' | '"' | '$' | '\\')

pub fn Line.new(text: Str) -> Line {
  var typed = List<Str>(), at = text.bytes.skip(0, blanks)
  while at < text.size and text[at] != '#' {
    word = first_word(text[at..])
    typed.push(word)
    at = text.bytes.skip(at + word.size, blanks)
  }

  // Unquoting comes after, so that a slip anywhere in the line is reported before a bad escape.
  words = typed.map(word => Word.of(word) else fail left_open())
  Line { words, has_comment: at < text.size }
}

// On a line that writes text, a # that was meant as part of it would swallow the rest.
pub fn Line.refuse_comment(self) {
  if @has_comment {
    mend = "quote the text that has the #, or give the comment its own line"
    fail Mistake("this line can't end in a comment: {mend}")
  }
}

// Fails if the test's text, as it was typed, begins with a bare = or ~.
pub fn refuse_second_sign(word: Word) {
  test = word.typed
  if opening_quote(test) is not none { return }  // No other quote can open before the first sign.
  if test.bytes.find_in(signs) is some(at) and test.get(at + 1) is some(next) and signs.has(next) {
    mend = "keep just one = or ~, or quote the text"
    fail Mistake("the test {test} has two signs: {mend}")
  }
}

fn left_open() -> Mistake { Mistake("a quote or a backslash is left open") }

// Returns the word as it was typed, with its quotes and backslashes.
fn first_word(text: Str) -> Str {
  var at = text.bytes.skip(0, ordinary)
  while not is_word_end(text, at) {
    if opening_quote(text[at..]) is some(quote) { return quoted_word(text, at, quote) }
    refuse_look_alike(text, at)
    if text[at] == '\\' { at += 1 }
    (_, size) = text.bytes.decode_char(at) else fail left_open()
    at = text.bytes.skip(at + size, ordinary)
  }

  text[..at]
}

fn is_word_end(text: Str, at: Size) -> Bool { at == text.size or blanks.has(text[at]) }

// Fails if the character at `at`, which is part of a word, only looks like a space or a quote.
fn refuse_look_alike(text: Str, at: Size) {
  (c, _) = text.bytes.decode_char(at) else panic("a character starts here")
  if c.is_space() {
    mend = "type one in its place, or quote the text that has it"
    fail Mistake("U+{Int(c).hex(4).upper_ascii()} isn't a plain space: {mend}")
  }

  if c is '“' | '”' {
    mend = `type a straight " in its place, or quote the text that has it`
    fail Mistake("{c} is a curly quote: {mend}")
  }
}

table Quote | opening: Str | closing: u8 | has_escapes: Bool {
  single    | "'"          | '\''        | false
  double    | "\""         | '"'         | true
  dollar    | "$'"         | '\''        | true
}

fn opening_quote(text: Str) -> Quote? {
  Quote.all.first_where(quote => text.starts_with(quote.opening))
}

// Returns the text's first word, in which a quote opens at `start`.
fn quoted_word(text: Str, start: Size, quote: Quote) -> Str {
  if start > 0 and not signs.has(text[start - 1]) { fail misplaced_quote("opens", text, start) }
  var at = start + quote.opening.size
  loop {
    byte = text.get(at) else fail left_open()
    at += if byte == '\\' and quote.has_escapes { 2 } else { 1 }
    if byte == quote.closing { break }
  }

  if is_word_end(text, at) { return text[..at] }
  refuse_look_alike(text, at)
  fail misplaced_quote("closes", text, at)
}

fn misplaced_quote(verb: Str, text: Str, at: Size) -> Mistake {
  word = if text.bytes[at..].find_in(blanks) is some(more) { text[..at + more] } else { text }
  mend = "quote the whole text, or put a backslash before the quote"
  Mistake("a quote {verb} inside the word {word}: {mend}")
}
