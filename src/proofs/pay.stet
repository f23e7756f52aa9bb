// The arithmetic of rounding pay down.
part of pay

proof fn mean_is_enough(total: Int, count: Int, least: Int, wage: Int) {
  require count > 0, least >= 0, wage >= 0, total >= least * count
  claim total * wage / (100 * count) >= least * wage / 100
}

proof fn rarely_less(hours: [u32], sure: Int, wage: Int) {
  require sure >= 0, wage >= 0
  claim hours.map(it => Int(it)).count(it => it * wage < 100 * (sure * wage / 100))
    <= hours.count(it => it < sure)

  if hours.size > 0 { rarely_less(hours[..hours.size - 1], sure, wage) }
}
