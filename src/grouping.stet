// Chooses which seasons share a batch. All of a batch's lanes slow down on a day when fruit may
// spoil in one, so seasons go together if they lose fruit at the same times. Any grouping gives the
// same figures.
import parallel
import ./orchard { Headcount, Orchard }
import ./plain
import ./rows { lane_count }
import ./season { Season }

// Finding a season's best match takes a pass over its pool.
const pool_size = 2048

// The seasons' numbers, in an order that suits crews like this one.
pub fn group(orchard: Orchard, seed: Int, count: Size, crew: [Headcount]) -> List<u32> {
  // Every season is played, once.
  claim result.size == count and every number in 0..count { result.has(u32(number)) }

  var numbers = List.filled_by(count, number => u32(number))
  var losses = parallel.filled_by(count, number => {
    loss_times(orchard, Season.draw(orchard, seed, number), crew)
  })

  spec in_order = numbers
  parallel.each_index(count.ceil_div(pool_size), pool => {
    invariant is_permutation(numbers, in_order)

    arrange(edit losses.chunk_up_to(pool, pool_size), edit numbers.chunk_up_to(pool, pool_size))
  })

  numbers
}

// A bit for each 32nd of the harvest, which is set if fruit is lost in it.
fn loss_times(orchard: Orchard, season: Season, crew: [Headcount]) -> u32 {
  proved require season.is_ranked(orchard)

  days = 7 * orchard.weeks()
  var times: u32 = 0
  for at, tally in plain.play(orchard, season, crew).blocks {
    if tally.picked == orchard.blocks[at].bins { continue }
    times |= u32(1) << (season.windows[at].last.clamp(0, days - 1) * 32 / days)
  }

  times
}

// Starts each batch with the season that loses fruit most often, and adds its best matches.
fn arrange(edit losses: [u32], edit numbers: [u32]) {
  claim is_permutation(numbers, old numbers)

  var in_batch: u32 = 0
  for at in 0..losses.size {
    is_first = at % lane_count == 0
    best = at + best_match(losses[at..], if is_first { u32.max_value() } else { in_batch })
    losses.swap(at, best)
    numbers.swap(at, best)
    in_batch = if is_first { losses[at] } else { in_batch | losses[at] }
  }
}

// The position of the season that's most like `times`. A loss outside them counts most against it.
simd fn best_match(losses: [u32], times: u32) -> Size {
  require losses.size <= pool_size

  var least = u32.max_value()
  for at, loss in losses {
    misfit = 4 * u32((loss & ~times).count_ones()) + u32((times & ~loss).count_ones())
    least = min(least, misfit * pool_size + u32(at))
  }

  least % pool_size
}
