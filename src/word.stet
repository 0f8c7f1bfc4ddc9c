// A word of a script, or a part that was cut from one.
//
// Its text can only be had in Unicode's composed form (NFC), so no command can forget to compose
// it. That comes last. Any sooner, an escape could still hide an accent, and a text's first
// character could merge with the = before it.
import shlex
import unicode { nfc }

pub type Word {
  pub readonly typed: Str,  // The whole word, still with its quotes and backslashes.
  uncomposed: Text,
}

const quoting = ascii_set("'\"\\")

// Returns none if a quote is left open, or an escape is bad.
pub fn Word.of(typed: Str) -> Word? { Word { typed, uncomposed: try unquoted(typed) } }

fn unquoted(typed: Str) -> Text? {
  if typed.bytes.find_in(quoting) is none { return typed }
  var words = try shlex.split(typed)
  if words.size != 1 { panic("a word has no bare spaces") }
  words.pop()
}

pub fn Word.text(self) -> Text {
  if @uncomposed.is_ascii() { @uncomposed } else { nfc(@uncomposed) }
}

pub fn Word.is_keyword(self, keyword: Str) -> Bool { @uncomposed == keyword }

// Returns the text of the whole word, even for a part of it.
pub fn Word.whole_text(self) -> Text {
  nfc(unquoted(@typed) else panic("the word was read before"))
}

// Returns the parts before and after the first `sign`, or none if there isn't one.
pub fn Word.cut(self, sign: Str) -> (Word, Word)? {
  (before, after) = @uncomposed.cut_text(sign)
  (@part(before), @part(try after))
}

pub fn Word.strip_suffix(self, suffix: Str) -> Word? { @part(try @uncomposed.strip_suffix(suffix)) }

fn Word.part(self, uncomposed: Str) -> Word { Word { typed: @typed, uncomposed } }

// Returns whether it could name a node, a record or a field.
pub fn Word.is_name(self) -> Bool {
  not @uncomposed.is_empty() and @uncomposed.chars.all(c => {
    not (c.is_space() or c.is_unsafe_to_print() or c is '=' | '~' | '/' | ':' | '*')
  })
}
