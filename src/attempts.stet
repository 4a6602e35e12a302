// How far a desk has got with its first request. A crash loses all of this, and the request starts
// again. So does each part of a merger.
import ./messages { Stamp }
import ./parts { Part, Place }

// Each field serves one job, and keeps its default in a request that doesn't have that job.
pub data Attempt {
  // While a number is being looked up: the shard that the index said to ask, once it has.
  shard: Place? = none,
  // In a list: what to ask again with, once the shard has held it up.
  stamp: Stamp? = none,
  // In a buyer's lookup or list: when to say "wait".
  notice: WaitNotice = WaitNotice(),
  // In a request that moves parts: when to abandon a stuck move, and when to try it again.
  backoff: Backoff = Backoff(),
  // In a group, before each try: what its lookups have found.
  survey: Survey = Survey {},
}

// How many of a group's numbers have been looked up for its next try, and the parts that had them.
pub data Survey { count: Size = 0, found: List<Part> = [] }

// An unanswered lookup says to wait when the timer has fired this often. That's after two whole
// periods, which is time enough to ask an index node and then a shard. A list has as long.
const lookup_patience = 3

pub type WaitNotice { firings: Int = 0, is_given: Bool = false }

pub fn WaitNotice.new() -> WaitNotice { WaitNotice {} }

// Counts a firing of the timer, and returns whether the notice has just fallen due.
pub fn WaitNotice.count_firing(edit self) -> Bool {
  @firings += 1
  @firings == lookup_patience
}

// Returns true only the first time, since a buyer is told just once.
pub fn WaitNotice.give(edit self) -> Bool { not replace(edit @is_given, true) }

// How many times the timer may fire with no new marker before a move's first try is abandoned.
pub const first_patience = 4

// The most timer periods that a stuck move waits, or rests. A delay here is `--delay` ticks.
//
// It can't be twice as high. A stuck move may cost a buyer 5,000 delays (see NOTES.md). A
// period is at most 3 delays, so one wait or rest takes up to 3,072, which leaves about 1,900 for
// the try itself. The longest try takes 1,400. That's a group of 100 edits of both number and
// supplier, each with 3 questions and 4 markers, at 2 delays for a round trip.
//
// Nor can it be much lower. With `--loss 90`, one round trip in 100 gets through, and that group
// needs all of its 400 markers in one try.
const max_patience = 1024

// A move that's stuck is abandoned, and the desk rests for as long as it had waited, so that others
// can reach the part. The next try is given twice as long, up to a limit.
pub type Backoff {
  stalls: Int = 0,                 // Firings of the timer since the move last made progress.
  patience: Int = first_patience,  // How many stalls this try is allowed.
  rest: Int = 0,                   // How many more times the timer fires before the next try.
}

pub fn Backoff.new() -> Backoff { Backoff {} }

// The move has begun, or has got another marker.
pub fn Backoff.note_progress(edit self) { @stalls = 0 }

// Counts a firing of the timer. Returns true if the open move is now stuck, which begins a rest.
pub fn Backoff.count_firing(edit self, has_open_move: Bool) -> Bool {
  if @rest > 0 { @rest -= 1 }
  if not has_open_move { return false }

  @stalls += 1
  if @stalls <= @patience { return false }

  @rest = @patience
  @patience = min(2 * @patience, max_patience)
  true
}

pub fn Backoff.is_resting(self) -> Bool { @rest > 0 }
