// The pulls of all the stars on those that are due. The blocks are dealt out into shares, and a
// core both predicts a share and sums its pull, so that little has to pass between cores.
import hint
import ./estimate { Sums }
import ./gravity { Block, Pulls, Softening }
import ./hermite { Instant, Motions }
import ./rows { lanes }

// Handing work to other cores takes about as long as this many sums of a block's pull on a star.
const min_parallel_work = 500
const blocks_per_share = 64

// Each share has its own pulls, which take memory, and time to add up.
const max_shares = 16

// This sets the order of the additions, so it mustn't depend on the number of cores.
fn share_count(blocks: Size, due: Size) -> Size {
  // Predicting costs about as much as one more star's sum.
  if (due + 1) * blocks < min_parallel_work { return 1 }
  (blocks / blocks_per_share).round_up(4).clamp(4, max_shares)
}

// A sum for the first `due` stars.
pub data Job { due: Size, now: Instant, softening: Softening }

// Once estimated roots won't do, the rest of the run has exact ones. The motions that one sum read
// last are still in the cache, so the next reads them in the other direction.
data Mode { is_exact: Bool = false, is_backward: Bool = false }

pub type Forces { shares: List<Share>, mode: Mode = Mode {} }

pub fn Forces.new() -> Forces { Forces { shares: List.filled(max_shares, Share {}) } }

pub fn Forces.stop_estimating(edit self) { @mode.is_exact = true }

pub fn Forces.sum(edit self, motions: [Motions], job: Job) {
  @sum_in_shares(motions, job, share_count(motions.size, job.due))
}

// The pulls on a block's due stars, from the last sum.
pub inline fn Forces.on_block(self, block: Size) -> read Pulls { @shares[0].pulls[block] }

fn Forces.sum_in_shares(edit self, motions: [Motions], job: Job, count: Size) {
  @mode.is_backward = not @mode.is_backward
  loop {
    if count == 1 {
      @shares[0].sum_all(motions, job, @mode)
    } else {
      sum_on_all_cores(edit @shares[..count], motions, job, @mode)
    }

    // A pair that's too close to estimate leaves a potential that isn't finite. Exact sums divide
    // the pairs among the shares in another way, so then all of them have to start over.
    var total = 0.0
    for place in 0..job.due { total += @on_block(place / lanes).potential[place % lanes] }
    if total.is_finite() or @mode.is_exact { return }
    @stop_estimating()
  }
}

// Leaves the totals in the first share.
fn sum_on_all_cores(edit shares: [Share], motions: [Motions], job: Job, mode: Mode) {
  hint.no_inline()
  stride = shares.size
  shares.parallel_each(
    (first, edit share) => share.sum_part(Deal { first, stride }, motions, job, mode)
  )
  add_up(edit shares[0], shares[1..], job.due.ceil_div(lanes))
}

simd fn add_up(edit total: Share, others: [Share], blocks: Size) {
  for other in others {
    for at, edit pulls in total.pulls[..blocks] { pulls = pulls.plus(other.pulls[at]) }
  }
}

// A share has the block `first`, and every `stride`th one after it.
data Deal { first: Size, stride: Size }

inline fn Deal.block(self, at: Size) -> Size { @first + at * @stride }

inline fn Deal.count_before(self, block: Size) -> Size { (block + @stride - 1 - @first) / @stride }

// Where one share's stars are predicted to be, and their pulls on those that are due.
data Share { blocks: List<Block> = [], pulls: List<Pulls> = [] }

simd fn Share.sum_part(edit self, deal: Deal, motions: [Motions], job: Job, mode: Mode) {
  @sum(deal, motions, job, mode)
}

// A hard binary's steps come here, so they get a copy of the code with no divisions in it.
simd fn Share.sum_all(edit self, motions: [Motions], job: Job, mode: Mode) {
  @sum(Deal { first: 0, stride: 1 }, motions, job, mode)
}

inline fn Share.sum(edit self, deal: Deal, motions: [Motions], job: Job, mode: Mode) {
  size = deal.count_before(motions.size)
  if @blocks.size < size {
    hint.cold_path()
    @blocks = List.filled(size, Block {})
    @pulls = List.filled(motions.size, Pulls {})
  }

  edit blocks = @blocks[..size]
  if mode.is_backward {
    for at in reverse 0..size { blocks[at] = motions[deal.block(at)].predict(job.now) }
  } else {
    for at in 0..size { blocks[at] = motions[deal.block(at)].predict(job.now) }
  }

  full = if mode.is_exact { 0 } else { job.due / lanes }
  if full > 0 {
    sum_full_blocks(blocks, deal, motions, job, edit @pulls[..full])
  }

  for block in full..job.due.ceil_div(lanes) {
    before = deal.count_before(block)
    home = if deal.block(before) == block { before } else { size }
    targets = if home < size { blocks[home] } else { motions[block].predict(job.now) }
    for lane in 0..min(job.due - block * lanes, lanes) {
      pull = if mode.is_exact {
        gravity.pull_from(targets, lane, blocks, home, job.softening)
      } else {
        estimate.pull_from(targets, lane, blocks, home, job.softening)
      }

      @pulls[block].set(lane, pull)
    }
  }
}

// Sums the pulls on the blocks whose stars are all due. A pair between two such blocks is worked
// out just once, by the share that has the later one.
simd fn sum_full_blocks(
  blocks: [Block],
  deal: Deal,
  motions: [Motions],
  job: Job,
  edit pulls: [Pulls],
) {
  hint.no_inline()
  due_end = deal.count_before(pulls.size)
  var from_earlier = List.filled(due_end, Sums())
  for block, edit total in pulls {
    targets = motions[block].predict(job.now)
    later = deal.count_before(block + 1)
    var sums =
      estimate.between(targets, blocks[later..due_end], edit from_earlier[later..], job.softening)
    sums.add_blocks(targets, blocks[due_end..], job.softening)
    if block % deal.stride == deal.first {
      sums = sums.plus(from_earlier[later - 1])
      sums.add_own_block(targets, job.softening)
    }

    total = sums.pulls()
  }
}
