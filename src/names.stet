// When two names are the same. README.md has the rule.
import unicode

pub fn are_same(a: Str, b: Str) -> Bool {
  (ours, theirs) = (folded(a).char_list(), folded(b).char_list())
  if ours.size != theirs.size { return false }
  for at, letter in ours {
    if not is_same_letter(letter, theirs[at]) { return false }
  }

  true
}

// Names that are the same have the same key. So do a few that aren't, such as "Kır" and "Kir".
// Keys are stored, so a change to them needs a migration that empties name_key.
pub fn key(name: Str) -> Text {
  folded(name).replace("I", "i").replace("İ", "i").replace("ı", "i")
}

// Evens out spacing, how accents are encoded, and the case of every letter but I and İ.
fn folded(name: Str) -> Text {
  unicode.nfd(unicode.words(name).join(" "))
    .split('I')
    .map(part => unicode.nfd(unicode.fold_full(part)))
    .join("I")
    .replace("I\u{307}", "İ")
    .replace("i\u{307}", "İ")
}

// Turkish and Azerbaijani pair I with ı and İ with i, where other alphabets pair I with i. So I is
// the same as two letters that differ from each other, and no one folding will do.
fn is_same_letter(a: Char, b: Char) -> Bool {
  a == b or (a, b) is ('I', 'i' | 'ı') | ('i' | 'ı', 'I') | ('İ', 'i') | ('i', 'İ')
}
