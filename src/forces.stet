// The pulls of all the stars on those that are due. The blocks are dealt out into shares, and a
// core both predicts a share and sums its pull, so that little has to pass between cores.
import ./estimate { Sums }
import ./gravity { Block, Pulls, Softening }
import ./hermite { Instant, Motions }
import ./rows { lanes }

// Handing work to other cores takes about as long as this many sums of a block's pull on a star.
const min_parallel_work = 500

// More shares keep the cores evenly busy, but each has its own pulls, which take time to add up.
const blocks_per_share = 16
const max_shares = 16

// A share holds the pulls on only this many due blocks at a time.
const blocks_per_band = 32

// This sets the order of the additions, so it mustn't depend on the number of cores.
fn share_count(blocks: Size, due: Size) -> Size {
  // Predicting costs about as much as one more star's sum.
  if (due + 1) * blocks < min_parallel_work { return 1 }
  (blocks / blocks_per_share).round_up(4).clamp(4, max_shares)
}

// A sum for the first `due` stars.
pub data Job { due: Size, now: Instant, softening: Softening }

// Once estimated roots won't do, the rest of the run has exact ones. The motions that one sum read
// last are still in the cache, so the next reads them in the other direction.
data Mode { is_exact: Bool = false, is_backward: Bool = false }

pub type Forces { shares: List<Share>, totals: List<Pulls>, mode: Mode = Mode {} }

pub fn Forces.new(blocks: Size) -> Forces {
  Forces { shares: List.filled(max_shares, Share {}), totals: List.filled(blocks, Pulls {}) }
}

pub fn Forces.stop_estimating(edit self) { @mode.is_exact = true }

pub fn Forces.sum(edit self, motions: [Motions], job: Job) {
  @sum_in_shares(motions, job, share_count(motions.size, job.due), blocks_per_band)
}

// The pulls on a block's due stars, from the last sum.
pub inline fn Forces.on_block(self, block: Size) -> read Pulls { @totals[block] }

fn Forces.sum_in_shares(edit self, motions: [Motions], job: Job, count: Size, band: Size) {
  @mode.is_backward = not @mode.is_backward
  loop {
    edit totals = @totals[..job.due.ceil_div(lanes)]
    if count == 1 {
      @shares[0].hand.sum_all(motions, job, @mode, edit totals)
    } else {
      sum_on_all_cores(edit @shares[..count], motions, job, @mode, band, edit totals)
    }

    // A pair that's too close to estimate leaves a potential that isn't finite. Exact sums divide
    // the pairs among the shares in another way, so then all of them have to start over.
    var total = 0.0
    for place in 0..job.due { total += @on_block(place / lanes).potential[place % lanes] }
    if total.is_finite() or @mode.is_exact { return }
    @stop_estimating()
  }
}

fn sum_on_all_cores(
  edit shares: [Share],
  motions: [Motions],
  job: Job,
  mode: Mode,
  band: Size,
  edit totals: [Pulls],
) {
  stride = shares.size
  for number in 0..totals.size.ceil_div(band) {
    start = number * band
    size = min(band, totals.size - start)
    shares.parallel_each((first, edit share) => {
      if share.pulls.size < size { share.pulls = List.filled(min(band, motions.size), Pulls {}) }
      share.hand.sum_band(
        Deal { first, stride },
        motions,
        job,
        mode,
        start,
        edit share.pulls[..size],
      )
    })

    add_up(shares, edit totals[start..start + size])
  }
}

simd fn add_up(shares: [Share], edit totals: [Pulls]) {
  for at, edit total in totals {
    var sum = Pulls {}
    for share in shares { sum = sum.plus(share.pulls[at]) }
    total = sum
  }
}

// A share has the block `first`, and every `stride`th one after it.
data Deal { first: Size, stride: Size }

inline fn Deal.block(self, at: Size) -> Size { @first + at * @stride }

inline fn Deal.count_before(self, block: Size) -> Size { (block + @stride - 1 - @first) / @stride }

// Where a share's stars are predicted to be, and the pulls of earlier blocks on its full, due ones.
data Hand { blocks: List<Block> = [], from_earlier: List<Sums> = [] }
data Share { hand: Hand = Hand {}, pulls: List<Pulls> = [] }

simd fn Hand.sum_band(
  edit self,
  deal: Deal,
  motions: [Motions],
  job: Job,
  mode: Mode,
  start: Size,
  edit pulls: [Pulls],
) {
  if start == 0 { @predict(deal, motions, job.now, mode) }
  @sum(deal, motions, job, mode, start, edit pulls)
}

// A hard binary's steps come here, so they get a copy of the code with no divisions in it.
simd fn Hand.sum_all(edit self, motions: [Motions], job: Job, mode: Mode, edit pulls: [Pulls]) {
  deal = Deal { first: 0, stride: 1 }
  @predict(deal, motions, job.now, mode)
  @sum(deal, motions, job, mode, 0, edit pulls)
}

inline fn Hand.predict(edit self, deal: Deal, motions: [Motions], now: Instant, mode: Mode) {
  size = deal.count_before(motions.size)
  if @blocks.size < size { @blocks = List.filled(size, Block {}) }

  edit blocks = @blocks[..size]
  if mode.is_backward {
    for at in reverse 0..size { blocks[at] = motions[deal.block(at)].predict(now) }
  } else {
    for at in 0..size { blocks[at] = motions[deal.block(at)].predict(now) }
  }
}

// `pulls` is for the due blocks from `start` on.
inline fn Hand.sum(
  edit self,
  deal: Deal,
  motions: [Motions],
  job: Job,
  mode: Mode,
  start: Size,
  edit pulls: [Pulls],
) {
  full = if mode.is_exact { 0 } else { min(job.due / lanes - start, pulls.size) }
  if full > 0 {
    @sum_full_blocks(deal, motions, job, start, edit pulls[..full])
  }

  blocks = @blocks[..deal.count_before(motions.size)]
  for at in full..pulls.size {
    block = start + at
    before = deal.count_before(block)
    home = if deal.block(before) == block { before } else { blocks.size }
    targets = if home < blocks.size { blocks[home] } else { motions[block].predict(job.now) }
    for lane in 0..min(job.due - block * lanes, lanes) {
      pull = if mode.is_exact {
        gravity.pull_from(targets, lane, blocks, home, job.softening)
      } else {
        estimate.pull_from(targets, lane, blocks, home, job.softening)
      }

      pulls[at].set(lane, pull)
    }
  }
}

// Sums the pulls on blocks whose stars are all due. A pair between two such blocks is worked out
// just once, by the share that has the later one.
simd fn Hand.sum_full_blocks(
  edit self,
  deal: Deal,
  motions: [Motions],
  job: Job,
  start: Size,
  edit pulls: [Pulls],
) {
  due_end = deal.count_before(job.due / lanes)
  (due, others) = (@blocks[..due_end], @blocks[due_end..deal.count_before(motions.size)])
  if start == 0 {
    @from_earlier.clear()
    @from_earlier.grow_to(due_end, Sums())
  }

  for at, edit total in pulls {
    block = start + at
    targets = motions[block].predict(job.now)
    later = deal.count_before(block + 1)
    var sums = estimate.between(targets, due[later..], edit @from_earlier[later..], job.softening)
    sums.add_blocks(targets, others, job.softening)
    if block % deal.stride == deal.first {
      sums = sums.plus(@from_earlier[later - 1])
      sums.add_own_block(targets, job.softening)
    }

    total = sums.pulls()
  }
}
