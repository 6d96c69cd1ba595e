// Searches for handfuls that overlap little with the ones already dealt. Workers are numbered from
// 0 here. The search is greedy and only proposes: plan.stet works out the warnings for itself.
import random

const max_attempts = 12

pub type Dealer {
  pub readonly handful_size: Size,
  overlap_limit: Size,
  handfuls: List<List<Size>> = [],
  // for each worker, the indexes of the handfuls that have it
  pub readonly users: List<List<Size>>,
  // The seed is fixed, so that a roster always gets the same deal.
  rng: random.Rng = random.new(0),
}

pub spec fn Dealer.is_choice(self, workers: [Size]) -> Bool {
  workers.all_distinct(each => each) and every worker in workers { worker < @users.size }
}

pub fn Dealer.new(worker_count: Size, handful_size: Size, overlap_limit: Size) -> Dealer {
  require handful_size <= worker_count

  Dealer { handful_size, overlap_limit, users: List.filled(worker_count, List<Size>()) }
}

// Records a handful, so that later ones avoid it.
fn Dealer.add(edit self, handful: [Size]) {
  for worker in handful { @users[worker].push(@handfuls.size) }
  @handfuls.push(copy handful)
}

// Returns a handful that begins with the workers in `kept`, and records it.
pub fn Dealer.deal(edit self, kept: [Size]) -> List<Size> {
  proved require kept.size <= @handful_size and @is_choice(kept)
  claim result.size == @handful_size and @is_choice(result) and kept.is_prefix_of(result)
  claim @handful_size == old @handful_size and @users.size == old @users.size

  if kept.size == @handful_size {
    @add(kept)
    return copy kept
  }

  var best = @attempt(kept, none)
  for _ in 1..max_attempts {
    if best.overlap <= @overlap_limit { break }

    // The least used worker may be a dead end, so the later attempts begin with any.
    draft = @attempt(kept, @rng.below(@users.size))
    if draft.overlap < best.overlap { best = draft }
  }

  @add(best.workers)
  best.workers
}

// A handful that's partly chosen.
data Draft {
  workers: List<Size> = [],
  overlap: Size = 0,   // the most workers that it shares with any other handful
  shared: List<Size>,  // for each other handful, how many workers they share
  worst: List<Size>,   // for each worker, the largest of `shared` among its users
  total: List<Size>,   // for each worker, the sum of `shared` over its users
}

fn Dealer.attempt(edit self, kept: [Size], first: Size?) -> Draft {
  proved require kept.size < @handful_size and @is_choice(kept)
  proved require if first is some(worker) { worker < @users.size }
  claim result.workers.size == @handful_size and @is_choice(result.workers)
  claim kept.is_prefix_of(result.workers)

  zeros: List<Size> = List.filled(@users.size, 0)
  var draft = Draft { shared: List.filled(@handfuls.size, 0), worst: zeros, total: zeros }
  for worker in kept { @extend(edit draft, worker) }
  if kept.is_empty() and first is some(worker) { @extend(edit draft, worker) }

  while draft.workers.size < @handful_size {
    var unused = List.filled_by(@users.size, i => Size(i)).filter(i => not draft.workers.has(i))
    @rng.shuffle(edit unused)  // This breaks ties.
    next = unused.min_by(i => (draft.worst[i], draft.total[i] + @users[i].size))
      else panic("there are enough workers for a handful")
    @extend(edit draft, next)
  }

  draft
}

fn Dealer.extend(self, edit draft: Draft, worker: Size) {
  claim draft.workers == old draft.workers + [worker]

  draft.workers.push(worker)
  for user in @users[worker] {
    shared = draft.shared[user] + 1
    draft.shared[user] = shared
    draft.overlap = max(draft.overlap, shared)
    for other in @handfuls[user] {
      draft.worst[other] = max(draft.worst[other], shared)
      draft.total[other] += 1
    }
  }
}
