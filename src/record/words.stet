// The texts that people write in a repair's record.
import unicode

// Names a watch, a task or a part.
pub type Label = Text
  where it.size <= 200, "must have at most 200 bytes",
    is_readable(it), "must have a letter or a digit"

// Anything more that someone wants to say. It may be empty.
pub type Note = Text where it.size <= 1_000, "must have at most 1,000 bytes"

// A reason that the owner is owed.
pub type Explanation = Text
  where it.size <= 1_000, "must have at most 1,000 bytes",
    is_readable(it), "must have a letter or a digit"

// Unicode counts the Hangul fillers as letters, but they show as blanks.
const blank_letters: List<Char> = ['\u{115f}', '\u{1160}', '\u{3164}', '\u{ffa0}']

// Spaces, punctuation and invisible characters alone tell a reader nothing.
pub fn is_readable(text: Str) -> Bool {
  text.char_list().any(
    char => unicode.is_digit(char) or (unicode.is_letter(char) and not blank_letters.has(char))
  )
}

// What a request has to send. A stored type can't be narrowed, or an old record might not load, so
// any stricter rule for words goes here.
pub type NewLabel = Label where shows_words(it), "must have a letter or a digit"
pub type NewExplanation = Explanation where shows_words(it), "must have a letter or a digit"

// Two hieroglyphs are blanks too.
pub fn shows_words(text: Str) -> Bool {
  is_readable(text.replace("\u{13441}", "").replace("\u{13442}", ""))
}

expect is_readable("Omega") and is_readable("321") and is_readable("竜頭")
expect not is_readable(each("", " \t\n", "-", "\u{a0}", "\u{200b}", "\u{3164}"))

// The limits are in bytes, and each of these letters takes two.
expect Label.of("é".repeat(100)) is not none and Label.of("é".repeat(100) + "a") is none
expect Note.of("é".repeat(500)) is not none and Note.of("é".repeat(500) + "a") is none
expect Explanation.of("é".repeat(500)) is not none and Explanation.of("é".repeat(500) + "a") is none
