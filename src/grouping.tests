import ./samples { block, steady }

test "seasons that lose fruit at the same times share a batch" {
  var losses = List.filled_by(48, number => [u32(0), 0b1100, 0b0001][number % 3])
  var numbers = List.filled_by(48, number => u32(number))
  arrange(edit losses, edit numbers)
  for at, number in numbers { expect number % 3 == [1, 2, 0][at / lane_count] }
}

test "arranging keeps each season once" (given: List<u32>) {
  var losses = copy given.first_items(pool_size)
  var numbers = List.filled_by(losses.size, number => u32(number))
  arrange(edit losses, edit numbers)
  expect numbers.map(number => given[number]) == losses
  expect numbers.sorted() == List.filled_by(losses.size, number => u32(number))
}

test "a loss is placed at the end of its window, or at the nearest end of the harvest" {
  orchard = steady(1, [block(5, -9, -8), block(99, 3, 3), block(5, 0, 1), block(5, 30, 40)])
  expect loss_times(orchard, Season.draw(orchard, 1, 0), [1]) == (1 | (1 << 13) | (1 << 27))
}
