test "a short word is kept often, and a very long one only some hundreds of times" {
  sizes = List.filled_by(100_000, at => Size(at + 1)).filter(size => is_kept(size))
  expect sizes[..256] == List.filled_by(256, at => Size(16 * (at + 1)))
  expect sizes.size < 1000
}
