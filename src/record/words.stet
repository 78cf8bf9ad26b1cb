// The texts that people write in a repair's record. A stored type can't be narrowed, or an old
// record might not load, so a request is read as a stricter type than the one that it's stored as.
import unicode

// Names a watch, a task or a part.
pub type Label = Text
  where it.size <= 200, "must have at most 200 bytes",
    is_fit_for_store(it), "must have a letter or a digit"

// Anything more that someone wants to say. It may be empty.
pub type Note = Text where it.size <= 1_000, "must have at most 1,000 bytes"

// A reason that the owner is owed.
pub type Explanation = Text
  where it.size <= 1_000, "must have at most 1,000 bytes",
    is_fit_for_store(it), "must have a letter or a digit"

// What a request has to send. Any stricter rule for words goes here.
pub type NewLabel = Label where is_fit_for_request(it), "must have a letter or a digit"
pub type NewExplanation = Explanation where is_fit_for_request(it), "must have a letter or a digit"

// Unicode counts these as letters, but they show as blanks. Stored text is held to the Hangul
// fillers alone, so that list can never grow. A request is also held to two hieroglyphs.
const stored_blanks: List<Char> = ['\u{115f}', '\u{1160}', '\u{3164}', '\u{ffa0}']
const request_blanks: List<Char> = stored_blanks + ['\u{13441}', '\u{13442}']

fn is_fit_for_store(text: Str) -> Bool { has_letter_or_digit(text, stored_blanks) }

pub fn is_fit_for_request(text: Str) -> Bool { has_letter_or_digit(text, request_blanks) }

// Spaces, punctuation and invisible characters alone tell a reader nothing.
fn has_letter_or_digit(text: Str, blanks: [Char]) -> Bool {
  text.char_list()
    .any(char => unicode.is_digit(char) or (unicode.is_letter(char) and not blanks.has(char)))
}

expect is_fit_for_store(each("Omega", "321", "竜頭"))
expect not is_fit_for_store(each("", " \t\n", "-", "\u{a0}", "\u{200b}", "\u{3164}"))
expect is_fit_for_store("\u{13441}") and not is_fit_for_request("\u{13441}")

// The limits are in bytes, and each of these letters takes two.
expect Label.of("é".repeat(100)) is not none and Label.of("é".repeat(100) + "a") is none
expect Note.of("é".repeat(500)) is not none and Note.of("é".repeat(500) + "a") is none
expect Explanation.of("é".repeat(500)) is not none and Explanation.of("é".repeat(500) + "a") is none
