import unicode

test "spacing, punctuation, tone marks and case don't make another text" {
  variant = each("ᎩᏟ ᏥᎪᏩᏘᎭ.", " ᎩᏟ   ᏥᎪᏩᏘᎭ?", "“ᎩᏟ”-ᏥᎪᏩᏘᎭ", "Ꭹ\u{301}Ꮯ\u{A0}ᏥᎪᏩᏘᎭ", "Ꭹꮯ ꮵꭺꮹꮨꭽ!")
  expect first_stray(variant) is none
  expect letters_of(variant) == "ᎩᏟᏥᎪᏩᏘᎭ"
}

test "another letter, or another order, is another text" {
  expect letters_of("ᎩᏟ ᏥᎪᏩᏘᎭ") != letters_of(each("ᎩᏟ ᎯᎪᏩᏘᎭ", "ᏥᎪᏩᏘᎭ ᎩᏟ", "ᎩᏟ ᏥᎪᏩᏘ"))
}

test "the letters and their cases are Unicode's" {
  for code in u32(0)..0xD800 {
    character = Char.of(code) else never
    is_cherokee = unicode.script(character) is :cherokee
    expect letter(character) == if is_cherokee { unicode.upper_char(character) } else { none }
  }
}

test "look-alikes and invisible characters are strays" {
  expect first_stray("DᎹ") == 'D'
  expect first_stray("4Ꮇ") == '4'
  expect first_stray("Ꭰ\u{200B}Ꮉ") == '\u{200B}'
}
