// Unicode's White_Space and Default_Ignorable_Code_Point, and U+2800, as first and last code
// points.
const unseen: List<(Int, Int)> = [
  (0x9, 0xD), (0x20, 0x20), (0x85, 0x85), (0xA0, 0xA0), (0x1680, 0x1680), (0x2000, 0x200A),
  (0x2028, 0x2029), (0x202F, 0x202F), (0x205F, 0x205F), (0x3000, 0x3000),
  (0xAD, 0xAD), (0x34F, 0x34F), (0x61C, 0x61C), (0x115F, 0x1160), (0x17B4, 0x17B5),
  (0x180B, 0x180F), (0x200B, 0x200F), (0x202A, 0x202E), (0x2060, 0x206F), (0x3164, 0x3164),
  (0xFE00, 0xFE0F), (0xFEFF, 0xFEFF), (0xFFA0, 0xFFA0), (0xFFF0, 0xFFF8), (0x1BCA0, 0x1BCA3),
  (0x1D173, 0x1D17A), (0xE0000, 0xE0FFF),
  (0x2800, 0x2800),
]

test "every character is judged rightly, by itself and between two letters" {
  set_time_limit(2m)
  for code in 0..=0x10FFFF {
    c = Char.of(u32(code)) else continue
    is_refused = unicode.category(c) is :control
    is_enough = not is_refused and not unseen.any(((first, last)) => first <= code <= last)
    expect is_line("{c}") == is_enough and is_prose("{c}") == is_enough
    expect is_line("a{c}b") == not is_refused
    expect is_prose("a{c}b") == (not is_refused or code is 9 | 10 | 13)
  }
}

expect not is_line("") and not is_prose("")
expect not is_prose("\u{3164} \u{2800}\n")
