// A material's name, as it's compared and printed.
import format
import json { Json }

pub type Name = distinct Text where not Str(it).is_blank() and first_unsafe(Str(it)) is none

fn first_unsafe(text: Str) -> Char? {
  text.char_list().first_where(char => char.is_unsafe_to_print())
}

// These marks can't be seen, and often come along with pasted Arabic.
pub fn without_direction_marks(text: Str) -> Text {
  text.replace("\u{200e}", "").replace("\u{200f}", "").replace("\u{61c}", "")
}

const refusal = "can't be blank or hold control characters"

// A reader can only give a reason that's a constant, so there's one for each character.
const refusals = word_refusals()

fn word_refusals() -> Map<Char, Text> {
  var messages = Map<Char, Text>()
  for code in 0..=0x10ffff {
    if Char.of(u32(code)) is some(char) and char.is_unsafe_to_print() {
      messages[char] = "{refusal}, but has U+{code.hex(4).upper_ascii()}"
    }
  }

  messages
}

pub Name is Json {
  fn put_to(self, edit out: json.Out, _: format.Levels) { out.put_text(Str(self)) }

  fn get_from<I: format.Reader of json.In>(edit input: I, _: format.Levels) -> Name? {
    text = without_direction_marks(try input.text())
    char = first_unsafe(text) else return input.read_or_unfit(Name.of(text), refusal)
    input.read_or_unfit(none, refusals[char])
  }
}
