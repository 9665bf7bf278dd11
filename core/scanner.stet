// Reads identifiers and their pieces out of the masks that blocks.stet makes.

import masks
import ./blocks { Block, block_size, is_edge }
import ./plain_scan

// The bytes of a source from `start` up to `end`.
pub data Span { start: Size, end: Size }

// The identifiers and word breaks of a source, which it borrows.
pub type Scan { source: [u8], blocks: List<Block> }
  where blocks.size == source.size / block_size + 1
  claim blocks.describe(@blocks, @source)

pub fn Scan.new(source: [u8]) -> Scan {
  claim result.source == source
  claim never panics

  Scan { source, blocks: blocks.of(source) }
}

// Returns where each identifier is, in order.
pub fn Scan.identifiers(self) -> Identifiers {
  claim result.remaining() == plain_scan.identifiers(@source, 0)
  claim every (start, end) in result.remaining() { is_utf8(@source[start..end]) } by {
    plain_scan.identifiers_are_utf8(@source, 0)
  }

  Identifiers {
    edges: Edges { source: @source, blocks: @blocks, index: 0, ahead: @blocks[0].edges },
  }
}

internal fn Scan.identifier_count(self) -> Size {
  @blocks.sum(block => block.edges.count_ones()) / 2
}

// Returns the text of a span, which mustn't hold invalid UTF-8. An identifier's never does.
pub fn Scan.spelling(self, span: Span) -> Str {
  require span.start <= span.end <= @source.size
  claim result.bytes == @source[span.start..span.end]

  @source[span.start..span.end].utf8() else panic("the span isn't valid UTF-8")
}

// Cuts a span at its word breaks.
pub fn Scan.pieces(self, span: Span) -> List<Str> {
  require span.start <= span.end <= @source.size
  claim result.join("").bytes == @source[span.start..span.end]
  claim every piece in result { piece.size > 0 }
  claim result.map(piece => piece.bytes) == plain_scan.pieces(@source, span.start, span.end)

  @cut(@spelling(span), span.start)
}

// Cuts `text`, which is the source from `base` on, at its word breaks.
inline fn Scan.cut(self, text: Str, base: Size) -> List<Str> {
  from text
  spec end = base + text.size
  proved require end <= @source.size and text == @source[base..end]
  claim result.join("") == text and every piece in result { piece.size > 0 }
  claim result.map(piece => piece.bytes) == plain_scan.pieces(@source, base, end)

  var pieces = List<Str>(), at: Size = 0
  while at < text.size {
    invariant pieces.map(piece => piece.bytes) + plain_scan.pieces(@source, base + at, end)
      == plain_scan.pieces(@source, base, end)

    next = @next_break(base + at, base + text.size) - base
    proof if next < text.size {
      plain_scan.break_is_between_chars(@source, base, base + next, end)
    }

    pieces.push(text[at..next])
    at = next
  }

  pieces
}

// Returns the first break after `start`, or `limit` if there's none before that.
internal inline fn Scan.next_break(self, start: Size, limit: Size) -> Size {
  require start < limit <= @source.size
  claim start < result <= limit
  claim result == plain_scan.piece_end(@source, start + 1, limit)
  claim result == limit or plain_scan.starts_piece(@source, result)

  var at = start + 1
  while at < limit {
    invariant at > start and every i in start + 1..at { not plain_scan.starts_piece(@source, i) }

    ahead = @blocks[at / block_size].breaks >> (at % block_size)
    prove @blocks[at / block_size].describes(@source, at - at % block_size)

    if ahead != 0 {
      end = min(at + masks.first_set_bit(ahead), limit)
      proof piece_ends_at(@source, start + 1, end, limit)
      return end
    }

    at += block_size - at % block_size
  }

  limit
}

proof fn piece_ends_at(source: [u8], at: Int, end: Int, limit: Int) {
  require at <= end <= limit and (end == limit or plain_scan.starts_piece(source, end))
  require every i in at..end { not plain_scan.starts_piece(source, i) }
  decreases end - at
  claim plain_scan.piece_end(source, at, limit) == end

  if at < end { piece_ends_at(source, at + 1, end, limit) }
}

// Cuts an identifier into words, numbers and runs of underscores. In other text, each run of
// other characters is a piece too.
pub fn split(identifier: Str) -> List<Str> {
  claim result.join("") == identifier and every piece in result { piece.size > 0 }
  claim result.map(piece => piece.bytes) == plain_scan.pieces(identifier, 0, identifier.size)

  Scan(identifier).cut(identifier, 0)
}

pub type Identifiers { edges: Edges }
  claim not plain_scan.is_in_identifier(@edges.source, @edges.from - 1)

// Where each identifier that's still to come starts and ends.
pub spec fn Identifiers.remaining(self) -> [(Int, Int)] {
  plain_scan.identifiers(@edges.source, @edges.from)
}

pub Identifiers is Iterator {
  inline fn next(edit self) -> Span? {
    claim if result is some(span) {
      (old self).remaining() == [(span.start, span.end)] + @remaining()
    } else {
      (old self).remaining() == []
    }

    spec source = @edges.source
    spec from = @edges.from
    start = @edges.next() else {
      proof skips_to(source, from, max(from, source.size))
      return none
    }

    proof skips_to(source, from, start)
    end = @edges.next() else {
      proof runs_to(source, start + 1, source.size + 1)
      never
    }

    proof runs_to(source, start + 1, end)
    Span { start, end }
  }
}

// With no edges, the bytes after one that's outside an identifier are outside too.
proof fn skips_to(source: [u8], at: Int, end: Int) {
  require at <= end and not plain_scan.is_in_identifier(source, at - 1)
  require every i in at..end { not is_edge(source, i) }
  decreases end - at
  claim not plain_scan.is_in_identifier(source, end - 1)
  claim plain_scan.identifiers(source, at) == plain_scan.identifiers(source, end)

  if at < end { skips_to(source, at + 1, end) }
}

// With no edges, the bytes after one that's inside an identifier are inside too.
proof fn runs_to(source: [u8], at: Int, end: Int) {
  require at <= end and plain_scan.is_in_identifier(source, at - 1)
  require every i in at..end { not is_edge(source, i) }
  decreases end - at
  claim plain_scan.is_in_identifier(source, end - 1)
  claim plain_scan.identifier_end(source, at) == plain_scan.identifier_end(source, end)

  if at < end { runs_to(source, at + 1, end) }
}

// The edges from byte `from` on. `ahead` has those that are in block `index`.
type Edges {
  source: [u8],
  blocks: [Block],
  index: Size,
  ahead: u64,
  from: ProofOnly<Size> = proof_only(0),
} where index < blocks.size and blocks.size == source.size / block_size + 1
  claim blocks.describe(@blocks, @source)
  claim @from <= (@index + 1) * block_size
    and every at in @from..@index * block_size { not is_edge(@source, at) }
  claim every k in 0..64 {
    has_bit(@ahead, k)
      == (@index * block_size + k >= @from and is_edge(@source, @index * block_size + k))
  }

inline fn Edges.next(edit self) -> Size? {
  claim @source == old @source
  claim if result is some(edge) {
    old @from <= edge <= @source.size and is_edge(@source, edge) and @from == edge + 1
  } else {
    @from == old @from
  }

  claim every at in old @from..(result else @source.size + 1) { not is_edge(@source, at) }

  while @ahead == 0 {
    @ahead = (try @blocks.get(@index + 1)).edges
    @index += 1
  }

  edge = @index * block_size + masks.first_set_bit(@ahead)
  proof blocks.edge_is_in_source(@source, edge)
  @ahead = masks.clear_first_set_bit(@ahead)
  @from = proof_only(edge + 1)
  edge
}
