// What a name or a gift's description may be.

pub type Name = Text
  where not it.is_blank() and it.char_count() <= 200, "must have 1 to 200 characters"

pub type Description = Text where it.char_count() <= 200, "must have at most 200 characters"

// Requests use these two. What's stored keeps the wider types, so that older estates still open.
pub type CleanName = Name where is_clean_name(it), "can't have control characters"

pub type CleanDescription = Description
  where is_clean_description(it), "can't have control characters other than tabs and line breaks"

fn is_control(c: Char) -> Bool { Int(c) is 0..=0x1F | 0x7F..=0x9F }

pub fn is_clean_name(text: Str) -> Bool { not text.chars.any(is_control) }

pub fn is_clean_description(text: Str) -> Bool {
  text.chars.all(c => not is_control(c) or c is '\t' | '\n' | '\r')
}
