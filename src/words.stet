// The kinds of text that people enter.
import error
import unicode

// Identifies a person, a skill, a source, a series or a task, and is safe to put in a path.
pub type Name = Text
  where is_name(it), "must be 1 to 64 lower-case letters, digits, hyphens or underscores"

pub fn is_name(text: Str) -> Bool {
  1 <= text.size <= 64 and text.bytes.all(byte => byte is 'a'..='z' | '0'..='9' | '-' | '_')
}

// This is also a figure's label or unit, such as %.
// Old data (layouts 1 to 7): a stored title or headline may have no letter or digit.
pub type Title = Text where is_wording(it, 200), "must be 1 to 200 characters, and not blank"

pub type NewTitle = Text
  where is_wording(it, 200) and says_something(it),
    "must be 1 to 200 characters, with a letter or a digit"

// For a record that's stored just as it's sent, and so can't have a `NewTitle`.
pub fn check_new_title(title: Title) {
  claim succeeds == says_something(title)

  if not says_something(title) {
    fail error.with_field(error.bad_request("must have a letter or a digit"), "title")
  }
}

// Old data (layouts 1 and 2): a reason in the history may have no letter or digit.
pub type Reason = Text where is_wording(it, 1000), "must be 1 to 1,000 characters, and not blank"

pub type NewReason = Text
  where is_wording(it, 1000) and says_something(it),
    "must be 1 to 1,000 characters, with a letter or a digit"

pub fn is_wording(text: Str, max_chars: Int) -> Bool {
  not unicode.trim(text).is_empty() and text.char_count() <= max_chars
}

// Whether a reader would see a letter or a digit, of any script. Unicode counts a few invisible
// fillers as letters.
pub fn says_something(text: Str) -> Bool {
  text.chars.any(it => {
    (unicode.is_letter(it) or unicode.is_digit(it)) and not unicode.is_default_ignorable(it)
  })
}
