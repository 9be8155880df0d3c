// All that the threads share: the best plan, the requests for work and the branches between owners.
// Each method runs under one lock. A thread's own search isn't here, so only it can give from that.
import tasks
import ./branch { Branch }
import ./handoff { Handoff }
import ./plan { Trucks }

// How far a search has got. It's complete if no branch is open.
pub data Progress { best: Trucks, open: List<Branch> }

pub data Tally {
  steps: Size = 0,
  handoffs: Size = 0,
  by_lifeline: Size = 0,
  handoff_bytes: Size = 0,
  longest_handoff: Size = 0,
  refusals: Size = 0,
}

// What a busy thread learns when it checks in.
pub data News { best_trucks: Size, is_wanted: Bool, is_over: Bool }

// What one thread is doing.
type Seat =
  | idle
  | asking(donor: Size)
  | asleep           // with a standing request to each of its lifelines
  | served(Handoff)  // but it hasn't picked the handoff up yet
  | busy

pub port type Exchange {
  seats: List<Seat>,
  open: List<Branch>,  // those that no thread has
  best: Trucks,
  lower_bound: Int,
  max_steps: Size?,
  is_stopped: Bool = false,
  tally: Tally = Tally {},
}
  claim every method { @best.size <= old @best.size }
  claim every method except [check_in] { @best == old @best }

  // Nothing else adds, removes or changes a branch that's waiting for a thread.
  claim every method except [take_work, give, hand_back] {
    every branch: Branch { @waiting(branch) == (old self).waiting(branch) }
  }

  // Nothing else changes which threads have a branch of their own.
  claim every method except [take_work, finish, hand_back] { @busy() == (old self).busy() }

const bells = tasks.Notify.new()

// Wakes a thread whose `is_waiting` may have become false.
pub fn bell(thread: Size) -> tasks.Notify { bells.derive(thread) }

// A thread's lifelines are the threads 1, 2, 4 and so on places after it, around a circle. So each
// has only a few, and work can get from any thread to any other in as many hops.
fn is_lifeline(sleeper: Size, donor: Size, threads: Size) -> Bool {
  u64((donor - sleeper).floor_mod(threads)).is_power_of_two()
}

pub fn Exchange.new(
  threads: Size,
  take start: Progress,
  lower_bound: Int,
  max_steps: Size? = none,
) -> Exchange {
  claim result.unfinished() == (old start).open.size and result.best == (old start).best
  claim every branch: Branch { result.waiting(branch) == (old start).open.count_of(branch) }
  claim not result.busy().has(true)

  Exchange {
    seats: List.filled(threads, :idle),
    open: start.open,
    best: start.best,
    lower_bound,
    max_steps,
  }
}

// How many branches there are, wherever they are. The claims below say that only `give` raises
// this, and only `finish` lowers it.
fn Exchange.unfinished(self) -> Int {
  @open.size + @seats.count(seat => seat is :busy | :served(_))
}

// How many times this branch is waiting for a thread to take it.
spec fn Exchange.waiting(self, branch: Branch) -> Int {
  @open.count_of(branch) + @seats.count(seat => seat is :served(handoff) and handoff.is_for(branch))
}

// For each thread, whether it has a branch.
spec fn Exchange.busy(self) -> [Bool] { @seats.map(seat => seat is :busy) }

pub fn Exchange.is_over(self) -> Bool {
  @is_stopped or @best.size <= @lower_bound or @unfinished() == 0
}

pub fn Exchange.stop(edit self) {
  claim @unfinished() == old @unfinished()

  @is_stopped = true
  @wake_all_if_over()
}

// Returns a branch that was handed to this thread, or else one that nobody has.
pub fn Exchange.take_work(edit self, thread: Size) -> Branch? {
  require @seats[thread] is not :busy
  claim @unfinished() == old @unfinished()
  claim (result is not none) == (@seats[thread] is :busy)
  claim @busy() == (old self).busy().with_item_at(thread, result is not none)
  claim every branch: Branch {
    @waiting(branch) == (old self).waiting(branch) - Int(result == branch)
  }

  work = if @seats[thread] is :served(handoff) { handoff.branch() } else { try @open.pop() }
  @seats[thread] = :busy
  work
}

// Asks one of the busy threads for work, if there are any. `pick` is a random number.
pub fn Exchange.ask(edit self, thread: Size, pick: Size) {
  require @seats[thread] is :idle
  claim @unfinished() == old @unfinished()

  donors = List<Size>.filled_by(@seats.size, i => i).filter(i => @seats[i] is :busy)
  if not donors.is_empty() { @seats[thread] = :asking(donors[pick % donors.size]) }
}

pub fn Exchange.sleep(edit self, thread: Size) {
  require @seats[thread] is :idle
  claim @unfinished() == old @unfinished()

  @seats[thread] = :asleep
}

pub fn Exchange.is_waiting(self, thread: Size) -> Bool {
  @seats[thread] is :asking(_) | :asleep and not @is_over()
}

// A busy thread calls this between batches of steps, with any plan that it has found.
pub fn Exchange.check_in(edit self, thread: Size, steps: Size, take found: Trucks?) -> News {
  claim @unfinished() == old @unfinished()
  claim result.best_trucks == @best.size
  claim if old found is some(trucks) { @best.size <= trucks.size }
  claim @best == old @best or old found == @best

  @tally.steps += steps
  if @max_steps is some(limit) and @tally.steps >= limit { @is_stopped = true }
  if found is some(trucks) and trucks.size < @best.size { @best = trucks }
  @wake_all_if_over()
  News {
    best_trucks: @best.size,
    is_wanted: @next_request(thread) is not none,
    is_over: @is_over(),
  }
}

// Returns false if nobody wants work from this donor any more, and the donor then keeps the choice.
pub fn Exchange.give(edit self, donor: Size, handoff: Handoff) -> Bool {
  claim @unfinished() == old @unfinished() + Int(result)
  claim every branch: Branch {
    @waiting(branch) == (old self).waiting(branch) + Int(result and handoff.is_for(branch))
  }

  thread = @next_request(donor) else return false
  @tally.handoffs += 1
  @tally.by_lifeline += Int(@seats[thread] is :asleep)
  @tally.handoff_bytes += handoff.size()
  @tally.longest_handoff = max(@tally.longest_handoff, handoff.size())
  @seats[thread] = :served(handoff)
  bell(thread).wake_all()
  true
}

// Turns down each thread that has asked this donor. Requests to it as a lifeline go on standing.
pub fn Exchange.refuse(edit self, donor: Size) {
  claim @unfinished() == old @unfinished()
  claim every thread in 0..@seats.size {
    (@seats[thread] is :busy) == (old @seats[thread] is :busy)
  }

  for thread in 0..@seats.size {
    if @seats[thread] is :asking(asked) and asked == donor {
      @seats[thread] = :idle
      @tally.refusals += 1
      bell(thread).wake_all()
    }
  }
}

// The thread has finished or ruled out all of its branch that it didn't give away.
pub fn Exchange.finish(edit self, thread: Size) {
  require @seats[thread] is :busy
  claim @unfinished() == old @unfinished() - 1
  claim @busy() == (old self).busy().with_item_at(thread, false)

  @seats[thread] = :idle
  @refuse(thread)
  @wake_all_if_over()
}

// The search is over before the thread could finish.
pub fn Exchange.hand_back(edit self, thread: Size, take remaining: Branch) {
  require @seats[thread] is :busy
  claim @unfinished() == old @unfinished()
  claim @busy() == (old self).busy().with_item_at(thread, false)
  claim every branch: Branch {
    @waiting(branch) == (old self).waiting(branch) + Int(old remaining == branch)
  }

  @seats[thread] = :idle
  @open.push(remaining)
}

// Call this once the threads have ended.
pub fn Exchange.progress(self) -> Progress {
  require not @seats.any(seat => seat is :busy)
  claim result.open.size == @unfinished() and result.best == @best
  claim every branch: Branch { result.open.count_of(branch) == @waiting(branch) }

  var open = copy @open
  for seat in @seats {
    if seat is :served(handoff) { open.push(handoff.branch()) }
  }

  Progress { best: @best, open }
}

pub fn Exchange.statistics(self) -> Tally { @tally }

// A thread that has asked comes first, since a sleeper has other lifelines too.
fn Exchange.next_request(self, donor: Size) -> Size? {
  claim if result is some(thread) {
    thread < @seats.size and @seats[thread] is :asking(_) | :asleep
  }

  if @seats.find_where(seat => seat is :asking(asked) and asked == donor) is some(thread) {
    return thread
  }

  for thread, seat in @seats {
    if seat is :asleep and is_lifeline(thread, donor, @seats.size) { return thread }
  }

  none
}

fn Exchange.wake_all_if_over(self) {
  if not @is_over() { return }
  for thread in 0..@seats.size { bell(thread).wake_all() }
}
