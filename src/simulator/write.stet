// The writes that a program made, and where each lies in its stream of bytes.
pub module

import script { NonNegative }
import ./flow { Rules }

// A write that the program made, which holds the bytes `start..end` of its stream.
pub data Write { line: Int, start: NonNegative, end: NonNegative } where start < end

pub fn Write.size(self) -> Int { @end - @start }

// The claims have their own terms for a write's size and for a large write, so that a slip in
// `Write.size` or `Rules.is_large_write` can't change the code and its claims together.
spec fn size_spec(write: Write) -> Int { write.end - write.start }

pub spec fn is_large_write_spec(write: Write, rules: Rules) -> Bool {
  size_spec(write) >= rules.segment_size
}

pub spec fn lines_and_sizes(writes: [Write]) -> [(Int, Int)] {
  writes.map(write => (write.line, size_spec(write)))
}

// The offset that follows the first `count` writes.
pub spec fn end_of_writes(writes: [Write], count: Int) -> Int {
  if 1 <= count <= writes.size { writes[count - 1].end } else { 0 }
}

// Each write takes up the stream where the one before it stopped.
pub spec fn are_end_to_end(writes: [Write]) -> Bool {
  every i, write in writes { write.start == end_of_writes(writes, i) }
}

// The write that has the byte at that offset.
pub fn write_with(writes: [Write], offset: NonNegative) -> Write {
  proved require are_end_to_end(writes) and offset < end_of_writes(writes, writes.size)
  claim writes.has(result) and result.start <= offset < result.end
  claim every other in writes {
    if other.start <= offset < other.end { other == result }
  }

  proof writes_are_apart(writes, writes.size)
  writes[writes.partition_point(made => made.end <= offset)]
}

// No two of the first `count` writes share a byte.
pub proof fn writes_are_apart(writes: [Write], count: Int) {
  require are_end_to_end(writes) and 0 <= count <= writes.size
  claim every j in 0..count {
    every i in 0..j { writes[i].end <= writes[j].start }
  }

  if count > 0 { writes_are_apart(writes, count - 1) }
}
