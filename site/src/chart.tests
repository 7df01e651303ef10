test "the chart has the 85 letters, each under its sound" {
  keys = cells.flat_map(cell => cell)
  expect cells.size == 13 * 6 and keys.size == 85
  known = each(
    ("Ꭰ", "a"),
    ("Ꭷ", "ka"),
    ("Ꮍ", "mu"),
    ("Ꮐ", "nah"),
    ("Ꮝ", "s"),
    ("Ꮨ", "ti"),
    ("Ꮳ", "tsa"),
    ("Ᏼ", "yv"),
  )
  expect keys.has(Key { letter: known.0, sound: known.1 })
}

expect around("ᎩᏟ", none) == Around { before: "ᎩᏟ", after: "" }
expect around("ᎩᏟᏍ", (3, 6)) == Around { before: "Ꭹ", after: "Ꮝ" }
expect around("Ꭹ", (9, 12)) == Around { before: "Ꭹ", after: "" }
expect without_last_character("ᎩᏟ") == "Ꭹ" and without_last_character("") == ""

// A selection may be from before someone else's edit, so it can end anywhere.
test "whatever is selected, a key never replaces a whole field, and takes out nothing else" {
  text = each("Ꮺ", "ᏪᏌ", "[1] ᏪᏌ.")
  for end in 0..=text.size + 3 {
    for start in 0..=end {
      kept = around(text, (start, end))
      (before, through) = (text.first_bytes(start), text.first_bytes(end))
      is_whole = before.is_empty() and through == text
      expect kept.before == if is_whole { text } else { before }
      expect kept.after == text[through.size..]
    }
  }
}
