test "codes are twelve of the digits and capitals, without I, L, O or U, and any may be anywhere" {
  codes = List.filled_by(1000, _ => new_code())
  expect codes.all(code => code.size == 12) and Set.of(codes).size == 1000
  for position in 0..12 {
    seen = Set.of(codes.map(code => code[position]))
    expect seen.size == 32
    expect seen.all(c => c is '0'..='9' | 'A'..='Z' and c is not 'I' | 'L' | 'O' | 'U')
  }
}

test "case, spaces and hyphens don't matter in a code, and all else does" {
  hash = hash_of("ann", "0123ABCDWXYZ")
  expect hash_of("ann", each("0123abcdwxyz", "0123-ABCD-WXYZ", " 01 23--aBcD wxyZ-")) == hash
  expect hash_of("ann", each("O123ABCDWXYZ", "0123ABCDWXY", "0123ABCDWXYZ0", "0123_ABCDWXYZ", ""))
    != hash
}
