// Why a batch of copies has the same effect whether it's made in order or in shares.

part of copy_queue

spec fn Span.end(self) -> Int { @target + @size }

// Where the first `count` of a span's pieces end.
spec fn Span.boundary(self, pieces: [Piece], count: Int) -> Int {
  if count < @piece_count and pieces.get(@first_piece + count) is some(piece) {
    piece.target
  } else {
    @end()
  }
}

spec fn Span.is_made_of(self, pieces: [Piece]) -> Bool {
  last = @first_piece + @piece_count - 1
  @size > 0
    and @first_piece <= last < pieces.size
    and pieces[@first_piece].target == @target
    and pieces[last].target + pieces[last].size == @end()
    and (every k in @first_piece..last + 1 {
      @target <= pieces[k].target and pieces[k].target + pieces[k].size <= @end()
    })
    and every k in @first_piece..last { pieces[k].target + pieces[k].size == pieces[k + 1].target }
}

spec fn pieces_before(spans: [Span], i: Int) -> Int {
  if spans.get(i - 1) is some(span) { span.first_piece + span.piece_count } else { 0 }
}

// Each span takes the next pieces, until none is left.
spec fn are_in_turn(spans: [Span], piece_count: Int) -> Bool {
  pieces_before(spans, spans.size) == piece_count
    and every i, span in spans { span.first_piece == pieces_before(spans, i) }
}

spec fn is_clear_of(start: Int, size: Int, other: Int, other_size: Int) -> Bool {
  start + size <= other or other + other_size <= start
}

// No piece reads or overwrites what an earlier one wrote.
spec fn are_independent(pieces: [Piece]) -> Bool {
  every j, later in pieces {
    every i in 0..j {
      is_clear_of(later.source, later.size, pieces[i].target, pieces[i].size)
        and is_clear_of(later.target, later.size, pieces[i].target, pieces[i].size)
    }
  }
}

spec fn are_apart(spans: [Span]) -> Bool {
  every j in 0..spans.size {
    every i in 0..j {
      is_clear_of(spans[i].target, spans[i].size, spans[j].target, spans[j].size)
    }
  }
}

spec fn are_ascending(spans: [Span]) -> Bool {
  every j in 0..spans.size {
    every i in 0..j { spans[i].end() <= spans[j].target }
  }
}

spec fn bytes_in(spans: [Span]) -> Int { spans.sum(span => span.size) }

// Where a byte has come from, once the first `count` pieces have been copied in order.
spec fn origin(pieces: [Piece], count: Int, at: Int) -> Int {
  decreases count

  if not 0 < count <= pieces.size { return at }
  piece = pieces[count - 1]
  is_written = piece.target <= at < piece.target + piece.size
  origin(pieces, count - 1, if is_written { at - piece.target + piece.source } else { at })
}

spec fn has_copied(pieces: [Piece], count: Int, before: [u8], after: [u8]) -> Bool {
  every at, byte in after { byte == (before.get(origin(pieces, count, at)) else 0) }
}

spec fn CopyQueue.outcomes(self, memory: [u8]) -> [u8] {
  opaque

  claim result.size == memory.size and every at, byte in result { byte == @outcome(memory, at) }

  range_list(0, memory.size).map(at => @outcome(memory, at))
}

// Each piece's source already holds what its target should.
spec fn can_gather(spans: [Span], pieces: [Piece], memory: [u8], goal: [u8]) -> Bool {
  goal.size == memory.size
    and (every span in spans { span.is_made_of(pieces) })
    and every piece in pieces {
      max(piece.source, piece.target) + piece.size <= memory.size
        and every at in piece.target..piece.target + piece.size {
          goal[at] == memory[at - piece.target + piece.source]
        }
    }
}

spec fn differs_only_in(spans: [Span], memory: [u8], goal: [u8]) -> Bool {
  goal.size == memory.size
    and (every span in spans { span.end() <= memory.size })
    and every at, byte in memory {
      byte == goal[at] or any span in spans { span.target <= at < span.end() }
    }
}

// What `goal` has in each span, one after another.
spec fn packed(spans: [Span], goal: [u8]) -> [u8] {
  claim result.size == bytes_in(spans)

  last = spans.last() else return []
  packed(spans[..spans.size - 1], goal) + last.contents(goal)
}

spec fn Span.contents(self, goal: [u8]) -> [u8] {
  opaque

  claim result.size == @size and every i, byte in result { byte == (goal.get(@target + i) else 0) }

  range_list(0, @size).map(i => goal.get(@target + i) else 0)
}

// The shares so far are in order, and none starts after span `limit`.
spec fn Shares.start_by(self, spans: [Span], limit: Int, memory_size: Int) -> Bool {
  @in_spans.size == @in_buffer.size
    and @in_spans.size == @in_memory.size
    and (@in_spans.size == 0 or @in_spans[0] == 0)
    and (every k, i in @in_spans {
      0 <= i <= limit <= spans.size
        and @in_buffer[k] == bytes_in(spans[..i])
        and @in_memory[k] == if i < spans.size { spans[i].target } else { memory_size }
    })
    and every k in 0..@in_spans.size {
      every j in 0..k { @in_spans[j] <= @in_spans[k] }
    }
}

spec fn Shares.divide(self, spans: [Span], memory_size: Int) -> Bool {
  @start_by(spans, spans.size, memory_size) and @in_spans.last() == spans.size
}

proof fn origin_ignores_later(pieces: [Piece], longer: [Piece], count: Int, at: Int) {
  require pieces.is_prefix_of(longer), count <= pieces.size
  decreases count
  claim origin(longer, count, at) == origin(pieces, count, at)

  if count > 0 {
    piece = pieces[count - 1]
    origin_ignores_later(pieces, longer, count - 1, at)
    origin_ignores_later(pieces, longer, count - 1, at - piece.target + piece.source)
  }
}

// A byte comes straight from the source of the one piece that writes it.
proof fn independent_origin(pieces: [Piece], count: Int, at: Int) {
  require are_independent(pieces), 0 <= count <= pieces.size
  decreases count
  claim every k in 0..count {
    if pieces[k].target <= at < pieces[k].target + pieces[k].size {
      origin(pieces, count, at) == at - pieces[k].target + pieces[k].source
    }
  }

  claim origin(pieces, count, at) == at
    or any k in 0..count { pieces[k].target <= at < pieces[k].target + pieces[k].size }

  if count > 0 {
    piece = pieces[count - 1]
    independent_origin(pieces, count - 1, at)
    independent_origin(pieces, count - 1, at - piece.target + piece.source)
  }
}

proof fn piece_has_a_span(spans: [Span], piece_count: Int, count: Int, k: Int) {
  require are_in_turn(spans, piece_count), 0 <= count <= spans.size
  require 0 <= k < pieces_before(spans, count)
  decreases count
  claim any span in spans { span.first_piece <= k < span.first_piece + span.piece_count }

  if k < pieces_before(spans, count - 1) { piece_has_a_span(spans, piece_count, count - 1, k) }
}

proof fn piece_is_in_a_span(queue: CopyQueue, k: Int) {
  require 0 <= k < queue.pieces.size

  spec piece = queue.pieces[k]
  claim any span in queue.spans {
    span.target <= piece.target and piece.target + piece.size <= span.end()
  }

  piece_has_a_span(queue.spans, queue.pieces.size, queue.spans.size, k)
}

proof fn unwritten_is_clear(queue: CopyQueue, start: Int, size: Int) {
  require size > 0, every at in start..start + size { not queue.will_write(at) }
  claim every span in queue.spans { is_clear_of(start, size, span.target, span.size) }
  claim every piece in queue.pieces { is_clear_of(start, size, piece.target, piece.size) }

  prove every span in queue.spans { is_clear_of(start, size, span.target, span.size) } by {
    unfold queue.will_write(max(start, span.target))
  }

  prove every k, piece in queue.pieces { is_clear_of(start, size, piece.target, piece.size) } by {
    piece_is_in_a_span(queue, k)
  }
}

proof fn outcomes_need_no_order(queue: CopyQueue, memory: [u8]) {
  require queue.fits(memory.size)

  spec goal = queue.outcomes(memory)
  claim can_gather(queue.spans, queue.pieces, memory, goal)
  claim differs_only_in(queue.spans, memory, goal)

  pieces = queue.pieces
  prove every at in 0..memory.size {
    every piece in pieces {
      if piece.target <= at < piece.target + piece.size {
        goal[at] == memory[at - piece.target + piece.source]
      }
    }
  } by {
    independent_origin(pieces, pieces.size, at)
  }

  prove every k, piece in pieces {
    any span in queue.spans {
      span.target <= piece.target and piece.target + piece.size <= span.end()
    }
  } by {
    piece_is_in_a_span(queue, k)
  }

  prove every at, byte in memory {
    byte == goal[at] or any span in queue.spans { span.target <= at < span.end() }
  } by {
    independent_origin(pieces, pieces.size, at)
  }
}

proof fn packed_part(spans: [Span], start: Int, end: Int, goal: [u8]) {
  require 0 <= start <= end <= spans.size

  spec from = bytes_in(spans[..start])
  spec to = bytes_in(spans[..end])
  claim 0 <= from <= to <= bytes_in(spans) and to - from == bytes_in(spans[start..end])
  claim packed(spans, goal)[from..to] == packed(spans[start..end], goal)
}

proof fn packed_span(spans: [Span], i: Int, goal: [u8]) {
  require 0 <= i < spans.size

  spec from = bytes_in(spans[..i])
  spec to = bytes_in(spans[..i + 1])
  claim 0 <= from and to == from + spans[i].size and to <= bytes_in(spans)
  claim every at in from..to {
    packed(spans, goal)[at] == (goal.get(at - from + spans[i].target) else 0)
  }
}
