import ./samples

test "each season is played once and in order, whether or not the last batch is full" {
  orchard = samples.example()
  crew = orchard.plans[0].crew
  count = each(1, 16, 17)
  expect Simulator(orchard, 7, count).outcomes(crew)
    == List.filled_by(count, number => plain.play(orchard, Season.draw(orchard, 7, number), crew))
}
