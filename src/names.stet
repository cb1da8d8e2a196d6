// The names of members, faces, grades, inspectors and entries. They're sent as single words, so
// they can't hold any of the protocol's punctuation.

pub type Name = Text
  where is_name(it), "must be 1 to 40 letters, digits, '-' or '_', and begin with a letter or digit"

fn is_name(text: Str) -> Bool {
  1 <= text.size <= 40
    and text[0] is not '-' | '_'
    and text.bytes.all(c => c.is_letter() or c.is_digit() or c is '-' | '_')
}

expect is_name("girder-1_web") and is_name("7")
expect not is_name(each("", "-", "a b", "a,b", "a:b", "é"))
expect is_name("a".repeat(40)) and not is_name("a".repeat(41))
