import unicode

fn expect_same(a: Str, b: Str) {
  expect are_same(a, b) and are_same(b, a) and key(a) == key(b)
}

test "case, spacing and how an accent is encoded don't count" {
  for (a, b) in [
    ("Rice", "Rice"),
    ("Rice", " rICE\u{a0}\n"),
    (" Corner  Deli", "corner\tdeli"),
    ("Corner Deli", "Corner\u{a0}\u{3000}Deli"),
    ("Caf\u{e9}", "CAFE\u{301}"),
    ("Vi\u{1ec7}t", "VIE\u{302}\u{323}T"),
    ("Берёзка", "БЕРЁЗКА"),
    ("Οδός", "ΟΔΌΣ"),
    ("Straße", "STRASSE"),
    ("Işık", "IŞIK"),
    ("ipek", "İPEK"),
    ("Kırmızı Pizza", "KIRMIZI PIZZA"),
  ] {
    expect_same(a, b)
  }
}

test "accents, punctuation, spelling and whether there's a space do count" {
  for (a, b) in [
    ("Café", "Cafe"),
    ("Café", "Cafè"),
    ("Берёзка", "Березка"),
    ("Corner Deli", "CornerDeli"),
    ("Corner Deli", "Corner Deli."),
    ("Rice", "Rise"),
    ("Rice", "Ric"),
    ("Kır", "Kir"),
    ("KIR", "KİR"),
    ("Rice", "Ric\u{435}"),    // a Cyrillic е
    ("Rice", "Rice\u{200b}"),  // a zero-width space
    ("m2", "m²"),
  ] {
    expect not are_same(a, b) and not are_same(b, a)
  }
}

test "every character is the same as its other cases and encodings" {
  set_time_limit(2m)
  for code in 0..0x30000 {
    name = "x{Char.of(u32(code)) else continue}y"
    for other in [unicode.upper(name), unicode.lower(name), unicode.nfd(name), unicode.nfc(name)] {
      if other != name { expect_same(name, other) }
    }

    // A key of 200 such characters fits in Postgres's index, which takes 2,700 bytes.
    expect key(name).size <= 2 + 12
  }
}

const awkward = "aAiIıİßsςΣé\u{301}\u{307}\u{323}\u{345} \u{a0}.".char_list()

type Pick = Int where 0 <= it < 18

test "a name is the same as what Unicode folds it to" (picks: List<Pick>) {
  name = picks.map(pick => "{awkward[pick]}").join("")
  expect_same(name, unicode.name_key(name))
  expect_same(name, unicode.nfc(name))
  expect_same(name, "\t{name.replace(" ", "\u{a0} ")} ")
}

test "short names are the same only if they share a key, and Unicode agrees apart from Turkish" {
  pairs = awkward.flat_map(first => awkward.map(second => "{first}{second}"))
  for a in pairs {
    for b in pairs {
      if are_same(a, b) { expect_same(a, b) }
      if unicode.nfd(a + b).contains("\u{307}") or (a + b).contains("ı") { continue }
      expect are_same(a, b) == (unicode.name_key(a) == unicode.name_key(b))
    }
  }
}
