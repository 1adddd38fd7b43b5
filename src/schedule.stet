// The broadcast schedule, and the rule that credits an order to one of its segments.
import ./korean_time { Time, day_of }

// A product code's position in the list of codes.
pub type CodeId = Size

pub type Kind = live | rerun

// A segment is on air from `start` until just before `end`. The supplier pays `fee` won for it, and
// a negative fee is a cost.
pub data Segment { id: Text, code: CodeId, kind: Kind, start: Time, end: Time, fee: Int = 0 }
  where start < end

// How long a segment goes on earning orders after it ends, in seconds.
pub type Tail = Int where 0 <= it <= 1 << 40

pub type Schedule { pub readonly segments: List<Segment> }
  // The segments are in order, and only one is on air at a time.
  claim every later in 0..@segments.size {
    every earlier in 0..later { @segments[earlier].end <= @segments[later].start }
  }

pub data Overlap { first: Text, second: Text }

spec fn are_apart(segments: [Segment]) -> Bool {
  every later in 0..segments.size {
    every earlier in 0..later {
      segments[earlier].end <= segments[later].start
        or segments[later].end <= segments[earlier].start
    }
  }
}

pub fn Schedule.new(take segments: List<Segment>) -> Schedule {
  claim if succeeds { is_permutation(result.segments, old segments) }

  // It's only refused if two segments are on air at once.
  claim if are_apart(old segments) { succeeds }

  segments.sort_by_int(segment => segment.start)
  for at in 1..segments.size {
    if segments[at].start < segments[at - 1].end {
      fail Overlap { first: segments[at - 1].id, second: segments[at].id }
    }
  }

  Schedule { segments }
}

pub spec fn could_earn(segment: Segment, code: Int, placed: Int, tail: Int) -> Bool {
  segment.code == code and segment.start <= placed < segment.end + tail
}

// The latest segment that could earn an order.
pub spec fn Schedule.earner(self, code: Int, placed: Int, tail: Int) -> Int? {
  @segments.find_last_where(segment => could_earn(segment, code, placed, tail))
}

// Returns the position of the segment that earns an order, or none for background demand.
pub fn Schedule.credit(self, code: CodeId, placed: Time, tail: Tail) -> Size? {
  // The segment sold this code, had already begun, and was on air or had only just ended.
  claim if result is some(at) {
    at < @segments.size and could_earn(@segments[at], code, placed, tail)
  }

  // The latest such segment wins, so an order is background demand only if there's none.
  claim every other in 0..@segments.size {
    if could_earn(@segments[other], code, placed, tail) { result is some(at) and other <= at }
  }

  claim result == @earner(code, placed, tail)

  begun = @segments.partition_point(segment => segment.start <= placed)
  for at in reverse 0..begun {
    if @segments[at].end + tail <= placed { return none }
    if @segments[at].code == code { return at }
  }

  none
}

// True if a segment is on air at any moment of the day that has the time `at`. A tail doesn't
// count.
pub fn Schedule.airs_on_day_of(self, at: Time) -> Bool {
  claim result
    == @segments.any(segment => day_of(segment.start) <= day_of(at) <= day_of(segment.end - 1))

  day = korean_time.day_number(at)
  begun = @segments.partition_point(segment => korean_time.day_number(segment.start) <= day)
  begun > 0 and korean_time.day_number(@segments[begun - 1].end - 1) >= day
}
