// What people may type as a name, a search, a title, a nature or a reason.
import unicode

// This has its own message, since whoever pasted one of those characters can't see it.
type Printable = Text
  where it.char_list().all(c => not c.is_unsafe_to_print()),
    "must be one line, and direction marks and control characters aren't allowed"

pub type Line = Printable
  where it.char_count() <= 200 and not visible_words(it).is_empty(),
    "must be one line of 1 to 200 characters"

// Leaves out invisible characters, and puts just one space between words.
pub fn visible_words(text: Str) -> Text {
  visible = unicode.split_where(text, unicode.is_default_ignorable).join("")
  unicode.split_where(visible, c => c.is_space()).filter(word => not word.is_empty()).join(" ")
}

expect Line.of("  ") is none and Line.of("two\nlines") is none
