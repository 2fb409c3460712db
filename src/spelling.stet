// Decides when two ids, names or skills are the same.
import unicode

const tones = "\u{300}\u{301}\u{303}\u{309}\u{323}"

// Vietnamese keyboards differ on which of these vowels gets the tone, as in Hòa and Hoà.
const vowel_pairs = [('o', 'a'), ('o', 'e'), ('u', 'y')]

// Returns the same key for names that differ only in how they were typed. Accents still count,
// since Hùng and Hưng are different people.
pub fn key(name: Str) -> Text {
  var visible = ""
  for c in name.chars {
    if not unicode.is_default_ignorable(c) { visible.push_char(c) }
  }

  // In capitals, the Icelandic ð can't be told from đ.
  var letters = unicode.nfd(unicode.name_key(unicode.words(visible).join(" "))).replace("ð", "đ")
  for tone in tones.chars {
    if not letters.contains("{tone}") { continue }
    for (first, second) in vowel_pairs {
      letters = letters.replace("{first}{tone}{second}", "{first}{second}{tone}")
    }
  }

  unicode.nfc(letters)
}
