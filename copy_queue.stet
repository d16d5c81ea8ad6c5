// Gathers a collection's copies into batches, and carries out each batch on every core.
//
// A core may only write to its own part of physical memory, and can't read the others' meanwhile.
// So a batch is divided by where it's going. Each core reads its share into a buffer that fits in
// its cache, and when they all have, each writes its buffer out.

part proofs/copy_queue

import parallel
import ./lines

const batch_bytes = 2 << 20
const batch_pieces = 1 << 13
const share_count = 8

// A share is made of whole spans, so long ones would make the shares uneven.
const span_bytes = 16 << 10

// Below these, sharing out the work would take longer than doing it.
const min_shared_bytes = 256 << 10
const min_average_span = 1 << 10

// The next pieces are usually just above this one, so that's where to prefetch.
const lookahead = 2048

// Bytes that are side by side at their source. The code finds their target from their span.
data Piece { source: Size, size: Size, target: ProofOnly<Size> }

// Pieces that are side by side at their target.
data Span { target: Size, size: Size, first_piece: Size, piece_count: Size }

pub spec data Total { bytes: Int }

pub type CopyQueue {
  pieces: List<Piece> = [],
  spans: List<Span> = [],
  bytes: Size = 0,
  buffer: List<u8> = [],
  // All the bytes that it has ever been asked to copy.
  pub readonly added: ProofOnly<Total> = proof_only(Total { bytes: 0 }),
}
  claim are_in_turn(@spans, @pieces.size)
  claim every span in @spans { span.is_made_of(@pieces) }
  claim are_independent(@pieces)
  claim are_apart(@spans)
  claim @bytes == bytes_in(@spans)

pub fn CopyQueue.new() -> CopyQueue {
  claim result.is_empty() and result.added.bytes == 0

  CopyQueue {}
}

// Copies `size` bytes from `source` to `target`, at some time up to the next `finish`.
pub inline fn CopyQueue.add(edit self, edit memory: [u8], source: Size, target: Size, size: Size) {
  proved require @fits(memory.size) and @has_room()
  proved require size > 0 and source + size <= memory.size and target + size <= memory.size

  // No copy may read or overwrite what an earlier one wrote. It may overwrite what was read.
  proved require every at in source..source + size { not @will_write(at) }
  proved require every at in target..target + size { not @will_write(at) }

  claim @fits(memory.size) and @has_room() and @added.bytes == (old @added).bytes + size

  // In the end, it's as if the copy had been made at once.
  claim every at in 0..memory.size {
    from = if target <= at < target + size { at - target + source } else { at }
    @outcome(memory, at) == (old self).outcome(old memory, from)
  }

  claim every at in 0..memory.size {
    if @will_write(at) { (old self).will_write(at) or target <= at < target + size }
  }

  proof unwritten_is_clear(self, source, size)
  proof unwritten_is_clear(self, target, size)
  if edit @spans.last() is some(span)
      and span.target + span.size == target
      and span.size < span_bytes {
    span.size += size
    span.piece_count += 1
  } else {
    @spans.push(Span { target, size, first_piece: @pieces.size, piece_count: 1 })
  }

  @pieces.push(Piece { source, size, target: proof_only(target) })
  @bytes += size
  @added = proof_only(Total { bytes: @added.bytes + size })
  prove every at in 0..memory.size {
    origin(@pieces, old @pieces.size, at) == origin(old @pieces, old @pieces.size, at)
  } by {
    origin_ignores_later(old @pieces, @pieces, old @pieces.size, at)
  }

  if @bytes >= batch_bytes or @pieces.size >= batch_pieces { @finish(edit memory) }
}

// Carries out the copies that are waiting.
pub fn CopyQueue.finish(edit self, edit memory: [u8]) {
  proved require @fits(memory.size)
  claim @is_empty() and @added == old @added
  claim every at, byte in memory { byte == (old self).outcome(old memory, at) }

  // Only a huge page makes a batch much larger than it should be, and that's not worth a buffer.
  if max(min_shared_bytes, @spans.size * min_average_span) <= @bytes <= 2 * batch_bytes {
    spec goal = @outcomes(memory)
    proof outcomes_need_no_order(self, memory)
    @spans.sort_by(span => span.target)
    copy_in_shares(@spans, @pieces, @bytes, edit @buffer, edit memory, proof_only(goal))
  } else {
    @copy_in_order(edit memory)
  }

  @pieces.clear()
  @spans.clear()
  @bytes = 0
}

fn CopyQueue.copy_in_order(self, edit memory: [u8]) {
  proved require @fits(memory.size)
  claim has_copied(@pieces, @pieces.size, old memory, memory)

  for i, span in @spans {
    invariant has_copied(@pieces, pieces_before(@spans, i), old memory, memory)

    var target = span.target
    for k, piece in @pieces[span.first_piece..span.first_piece + span.piece_count] {
      invariant has_copied(@pieces, span.first_piece + k, old memory, memory)
      invariant target == span.boundary(@pieces, k)

      memory.copy_items(piece.source, target, piece.size)
      target += piece.size
    }
  }
}

// `goal` is what memory should hold afterward.
fn copy_in_shares(
  spans: [Span],
  pieces: [Piece],
  bytes: Size,
  edit scratch: List<u8>,
  edit memory: [u8],
  goal: ProofOnly<List<u8>>,
) {
  proved require are_ascending(spans) and bytes == bytes_in(spans) and bytes <= 2 * batch_bytes
  proved require can_gather(spans, pieces, memory, goal)
  proved require differs_only_in(spans, memory, goal)
  claim memory == goal

  shares = divide(spans, bytes, memory.size)
  scratch.grow_to(bytes, 0)
  gather_shares(memory, spans, pieces, shares, edit scratch[..bytes], goal)
  scatter_shares(scratch[..bytes], spans, shares, edit memory, goal)
}

// Where each share starts: in the spans, in the buffer and in memory. Last is where they all end.
data Shares { in_spans: List<Int> = [], in_buffer: List<Int> = [], in_memory: List<Int> = [] }

fn divide(spans: [Span], bytes: Size, memory_size: Size) -> Shares {
  proved require bytes == bytes_in(spans) and bytes <= 2 * batch_bytes
  claim result.divide(spans, memory_size)

  var shares = Shares {}, done = 0
  for i, span in spans {
    invariant done == bytes_in(spans[..i]) and shares.start_by(spans, i, memory_size)
    invariant (shares.in_spans.size == 0) == (i == 0)

    if done * share_count >= shares.in_spans.size * bytes { shares.push(i, done, span.target) }
    done += span.size
  }

  shares.push(spans.size, done, memory_size)
  shares
}

inline fn Shares.push(edit self, in_spans: Int, in_buffer: Int, in_memory: Int) {
  @in_spans.push(in_spans)
  @in_buffer.push(in_buffer)
  @in_memory.push(in_memory)
}

fn gather_shares(
  memory: [u8],
  spans: [Span],
  pieces: [Piece],
  shares: Shares,
  edit buffer: [u8],
  goal: ProofOnly<List<u8>>,
) {
  proved require shares.divide(spans, memory.size) and buffer.size == bytes_in(spans)
  proved require can_gather(spans, pieces, memory, goal)
  claim buffer == packed(spans, goal)

  parallel.parts(edit buffer, shares.in_buffer, (k, edit share) => {
    // The buffer fills with just what the targets should hold, before any of them is written.
    invariant every at in 0..shares.in_buffer[k] { buffer[at] == packed(spans, goal)[at] }

    (start, end) = (shares.in_spans[k], shares.in_spans[k + 1])
    proof packed_part(spans, start, end, goal)
    gather(memory, spans[start..end], pieces, edit share, goal)
  })
}

fn scatter_shares(
  buffer: [u8],
  spans: [Span],
  shares: Shares,
  edit memory: [u8],
  goal: ProofOnly<List<u8>>,
) {
  proved require shares.divide(spans, memory.size) and are_ascending(spans)
  proved require buffer == packed(spans, goal) and differs_only_in(spans, memory, goal)
  claim memory == goal

  parallel.parts(edit memory, shares.in_memory, (k, edit part) => {
    invariant every at, byte in memory { byte == goal[at] or byte == (old memory)[at] }
    invariant every i in 0..shares.in_spans[k] {
      every at in spans[i].target..spans[i].end() { memory[at] == goal[at] }
    }

    (start, end) = (shares.in_spans[k], shares.in_spans[k + 1])
    proof packed_part(spans, start, end, goal)
    share = buffer[shares.in_buffer[k]..shares.in_buffer[k + 1]]
    scatter(share, spans[start..end], edit part, shares.in_memory[k], goal)
  })
}

simd fn gather(
  memory: [u8],
  spans: [Span],
  pieces: [Piece],
  edit share: [u8],
  goal: ProofOnly<List<u8>>,
) {
  proved require can_gather(spans, pieces, memory, goal) and share.size == bytes_in(spans)
  claim share == packed(spans, goal)

  var done = 0
  for i, span in spans {
    invariant done == bytes_in(spans[..i])
    invariant every at in 0..done { share[at] == packed(spans, goal)[at] }

    proof packed_span(spans, i, goal)
    for k, piece in pieces[span.first_piece..span.first_piece + span.piece_count] {
      invariant done == bytes_in(spans[..i]) + span.boundary(pieces, k) - span.target

      lines.load(
        memory,
        piece.source,
        edit share[done..done + piece.size],
        piece.source + lookahead,
      )
      done += piece.size
    }
  }
}

// `part` is physical memory from `start` on.
fn scatter(share: [u8], spans: [Span], edit part: [u8], start: Size, goal: ProofOnly<List<u8>>) {
  proved require share == packed(spans, goal) and start + part.size <= goal.size
  proved require every span in spans { start <= span.target and span.end() <= start + part.size }
  claim every at, byte in part { byte == goal[start + at] or byte == (old part)[at] }
  claim every span in spans {
    every at in span.target..span.end() { part[at - start] == goal[at] }
  }

  var done = 0
  for i, span in spans {
    invariant done == bytes_in(spans[..i])

    proof packed_span(spans, i, goal)
    part[span.target - start..span.target - start + span.size].copy_from(
      share[done..done + span.size]
    )
    done += span.size
  }
}

// The claims that callers rely on are written in terms of these definitions.

pub spec fn CopyQueue.is_empty(self) -> Bool { @pieces.size == 0 and @spans.size == 0 }

pub spec fn CopyQueue.has_room(self) -> Bool { @bytes < batch_bytes }

// Each copy that's waiting is inside a memory of this size.
pub spec fn CopyQueue.fits(self, memory_size: Int) -> Bool {
  every piece in @pieces { max(piece.source, piece.target) + piece.size <= memory_size }
}

// Whether a copy that's waiting has this byte in its target.
pub spec fn CopyQueue.will_write(self, at: Int) -> Bool {
  opaque
  any span in @spans { span.target <= at < span.end() }
}

// What a byte would hold if the copies that are waiting were made one after another.
pub spec fn CopyQueue.outcome(self, memory: [u8], at: Int) -> u8 {
  opaque
  memory.get(origin(@pieces, @pieces.size, at)) else 0
}
