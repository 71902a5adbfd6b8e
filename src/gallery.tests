test "a quarter of the places are kept, or one for each of the council if that's more" {
  (places, council_size, capacity) = each((15_000, 80, 11_250), (200, 80, 120), (50, 80, 0))
  expect Seating(places, council_size).capacity == capacity
}
