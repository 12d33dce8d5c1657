test "the subsets of eight seats are those that trying every word finds" (bits: u8, max_size: u8) {
  expected = List
    .filled_by(256, word => u32(word))
    .filter(word => word & bits == word and word.count_ones() <= max_size % 10)
  expect SeatSet { bits }.subsets(max_size % 10).map(set => set.bits).sorted() == expected
}

test "a full bench has 242,825 sets of up to five boards" {
  subsets = SeatSet { bits: 0xffff_ffff }.subsets(5)
  expect subsets.size == 1 + 32 + 496 + 4_960 + 35_960 + 201_376
  expect subsets.has(SeatSet {}.plus(0).plus(31))
}
