// Gathers a collection's copies into batches, and carries out each batch on every core.
//
// A core may only write to its own part of physical memory, and can't read the others' meanwhile.
// So a batch is divided by where it's going. Each core reads its share into a buffer that fits in
// its cache, and when they all have, each writes its buffer out.
import parallel
import ./lines

const batch_bytes = 2 << 20
const batch_pieces = 1 << 13
const share_count = 8

// A share is made of whole spans, so long ones would make the shares uneven.
const span_bytes = 16 << 10

// Below these, sharing out the work would take longer than doing it.
const min_shared_bytes = 256 << 10
const min_average_span = 1 << 10

// The next pieces are usually just above this one, so that's where to prefetch.
const lookahead = 2048

// Bytes that are side by side at their source.
data Piece { source: Size, size: Size }

// Pieces that are side by side at their target.
data Span { target: Size, size: Size, first_piece: Size, piece_count: Size }

// No copy may read or overwrite what an earlier one wrote. It may overwrite what was read.
pub type CopyQueue {
  pieces: List<Piece> = [],
  spans: List<Span> = [],
  bytes: Size = 0,
  buffer: List<u8> = [],
}

pub fn CopyQueue.new() -> CopyQueue { CopyQueue {} }

// Copies `size` bytes from `source` to `target`, at some time up to the next `finish`.
pub inline fn CopyQueue.add(edit self, edit memory: [u8], source: Size, target: Size, size: Size) {
  if edit @spans.last() is some(span)
      and span.target + span.size == target
      and span.size < span_bytes {
    span.size += size
    span.piece_count += 1
  } else {
    @spans.push(Span { target, size, first_piece: @pieces.size, piece_count: 1 })
  }

  @pieces.push(Piece { source, size })
  @bytes += size
  if @bytes >= batch_bytes or @pieces.size >= batch_pieces { @finish(edit memory) }
}

// Carries out the copies that are waiting.
pub fn CopyQueue.finish(edit self, edit memory: [u8]) {
  // Only a huge page makes a batch much larger than it should be, and that's not worth a buffer.
  if max(min_shared_bytes, @spans.size * min_average_span) <= @bytes <= 2 * batch_bytes {
    @copy_in_shares(edit memory)
  } else {
    @copy_in_order(edit memory)
  }

  @pieces.clear()
  @spans.clear()
  @bytes = 0
}

fn CopyQueue.copy_in_order(self, edit memory: [u8]) {
  for span in @spans {
    var target = span.target
    for piece in @pieces[span.first_piece..span.first_piece + span.piece_count] {
      memory.copy_items(piece.source, target, piece.size)
      target += piece.size
    }
  }
}

fn CopyQueue.copy_in_shares(edit self, edit memory: [u8]) {
  @spans.sort_by(span => span.target)

  // Where each share starts: in the spans, in the buffer and in memory.
  var in_spans = List<Int>(), in_buffer = List<Int>(), in_memory = List<Int>(), done = 0
  for i, span in @spans {
    if done * share_count >= in_spans.size * @bytes {
      in_spans.push(i)
      in_buffer.push(done)
      in_memory.push(span.target)
    }

    done += span.size
  }

  in_spans.push(@spans.size)
  in_buffer.push(done)
  in_memory.push(memory.size)

  @buffer.grow_to(done, 0)
  (spans, pieces) = (@spans[..], @pieces[..])
  edit buffer = @buffer[..done]
  parallel.parts(edit buffer, in_buffer, (k, edit share) => {
    gather(memory, spans[in_spans[k]..in_spans[k + 1]], pieces, edit share)
  })

  parallel.parts(edit memory, in_memory, (k, edit part) => {
    share = buffer[in_buffer[k]..in_buffer[k + 1]]
    scatter(share, spans[in_spans[k]..in_spans[k + 1]], edit part, in_memory[k])
  })
}

simd fn gather(memory: [u8], spans: [Span], pieces: [Piece], edit share: [u8]) {
  var done = 0
  for span in spans {
    for piece in pieces[span.first_piece..span.first_piece + span.piece_count] {
      lines.load(
        memory,
        piece.source,
        edit share[done..done + piece.size],
        piece.source + lookahead,
      )
      done += piece.size
    }
  }
}

// `part` is physical memory from `start` on.
fn scatter(share: [u8], spans: [Span], edit part: [u8], start: Size) {
  var done = 0
  for span in spans {
    part[span.target - start..span.target - start + span.size].copy_from(
      share[done..done + span.size]
    )
    done += span.size
  }
}
