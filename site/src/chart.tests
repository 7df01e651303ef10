test "the chart has the 85 letters, each under its sound" {
  keys = cells.flat_map(cell => cell)
  expect cells.size == 13 * 6 and keys.size == 85
  known = each(
    ("Ꭰ", "a"),
    ("Ꭷ", "ka"),
    ("Ꮍ", "mu"),
    ("Ꮐ", "nah"),
    ("Ꮝ", "s"),
    ("Ꮨ", "ti"),
    ("Ꮳ", "tsa"),
    ("Ᏼ", "yv"),
  )
  expect keys.has(Key { letter: known.0, sound: known.1 })
}

expect around("ᎩᏟ", none) == Around { before: "ᎩᏟ", after: "" }
expect around("ᎩᏟᏍ", (3, 6)) == Around { before: "Ꭹ", after: "Ꮝ" }
expect around("Ꭹ", (9, 12)) == Around { before: "Ꭹ", after: "" }
expect without_last_character("ᎩᏟ") == "Ꭹ" and without_last_character("") == ""
