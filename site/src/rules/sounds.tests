test "words that sound the same get the same sounds" {
  (a, b) = each(
    ("knight", "night"),
    ("night", "nite"),
    ("whale", "wail"),
    ("their", "there"),
    ("see", "sea"),
    ("eight", "ate"),
    ("4", "four"),
    ("write", "right"),
    ("phase", "fase"),
    ("piece", "peace"),
    ("tales", "tails"),
    ("know", "no"),
    ("blue", "blew"),
    ("be", "bee"),
    ("you're", "your"),
  )
  expect sounds_of(a) == sounds_of(b)
}

test "each kind of rule is heard" {
  (word, sounds) = each(
    ("thing", "θiŋ"),
    ("sky", "skī"),
    ("happy", "hapē"),
    ("station", "staʃun"),
    ("hop", "hop"),
    ("hope", "hōp"),
    ("dance", "dans"),
    ("races", "rāses"),
    ("quick", "kwik"),
    ("piñata", "pinata"),
    ("да", "да"),
    ("", ""),
    ("$5", "fīv"),
  )
  expect sounds_of(word) == sounds.char_list()
}

expect are_close('b', 'p') and are_close('a', 'ō') and not are_close('b', 's')

test "any text can be sounded out" (text: Text) { _ = sounds_of(text) }
