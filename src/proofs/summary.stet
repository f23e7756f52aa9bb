// The arithmetic of rounding an average.
part of summary

proof fn rounded_pickers(shown: [WeekSummary], sums: [WeekLedger], count: Int) {
  require shown.size == sums.size
  require every at, week in shown {
    (2 * week.pickers.units - 1) * count <= 20 * sums[at].pickers
  }

  claim shown.sum(week => 2 * week.pickers.units - 1) * count <= 20 * sums.sum(week => week.pickers)

  if shown.size > 0 {
    rounded_pickers(shown[..shown.size - 1], sums[..sums.size - 1], count)
  }
}

proof fn wages_cover(shown: Int, cents: Int, count: Int, twentieths: Int, pickers: Int, wage: Int) {
  require count > 0, wage >= 0, 2 * (shown * count - cents).abs() <= count
  require twentieths * count <= 20 * pickers, cents >= pickers * wage
  claim 20 * (shown + 1) >= twentieths * wage
}
