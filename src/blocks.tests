import ./terminal

test "each mask is its character's shape" {
  for block in Block.all {
    [character] = block.text.char_list() else panic("not one character")
    for dot in 0..dot_count {
      expect ((block.mask >> dot) & 1 == 1) == terminal.is_inked(character, dot % side, dot / side)
    }
  }
}
