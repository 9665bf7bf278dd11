// Reads identifiers and their pieces out of the masks that blocks.stet makes.

import masks
import ./blocks { Block, block_size }

// The bytes of a source from `start` up to `end`.
pub data Span { start: Size, end: Size }

// The identifiers and word breaks of a source, which it borrows.
pub type Scan { source: [u8], blocks: List<Block> }

pub fn Scan.new(source: [u8]) -> Scan { Scan { source, blocks: blocks.of(source) } }

// Returns where each identifier is, in order.
pub fn Scan.identifiers(self) -> Identifiers {
  Identifiers { blocks: @blocks, index: 0, edges: @blocks[0].edges }
}

internal fn Scan.identifier_count(self) -> Size {
  @blocks.sum(block => block.edges.count_ones()) / 2
}

// Returns the text of a span, which mustn't hold invalid UTF-8. An identifier's never does.
pub fn Scan.spelling(self, span: Span) -> Str {
  require span.start <= span.end <= @source.size
  claim result.bytes == @source[span.start..span.end]

  @source[span.start..span.end].utf8() else panic("the span isn't valid UTF-8")
}

// Cuts a span at its word breaks.
pub fn Scan.pieces(self, span: Span) -> List<Str> {
  require span.start <= span.end <= @source.size
  claim result.join("").bytes == @source[span.start..span.end]
  claim every piece in result { piece.size > 0 }

  var pieces = List<Str>(), start = span.start
  while start < span.end {
    end = @next_break(start, span.end)
    pieces.push(@spelling(Span { start, end }))
    start = end
  }

  pieces
}

// Returns the first break after `start`, or `limit` if there's none before that.
internal inline fn Scan.next_break(self, start: Size, limit: Size) -> Size {
  require start < limit
  claim start < result <= limit

  var at = start + 1
  while at < limit {
    ahead = @blocks[at / block_size].breaks >> (at % block_size)
    if ahead != 0 { return min(at + masks.first_set_bit(ahead), limit) }
    at += block_size - at % block_size
  }

  limit
}

// Cuts an identifier into words, numbers and runs of underscores. In other text, each run of
// other characters is a piece too.
pub fn split(identifier: Str) -> List<Str> {
  claim result.join("") == identifier

  scan = Scan(identifier)
  scan.pieces(Span { start: 0, end: identifier.size })
}

// `edges` holds those of block `index` that haven't been visited.
pub type Identifiers { blocks: [Block], index: Size, edges: u64 }

pub Identifiers is Iterator {
  inline fn next(edit self) -> Span? {
    start = try @next_edge()
    end = @next_edge() else panic("an identifier has no end")
    Span { start, end }
  }
}

inline fn Identifiers.next_edge(edit self) -> Size? {
  while @edges == 0 {
    @edges = (try @blocks.get(@index + 1)).edges
    @index += 1
  }

  edge = @index * block_size + masks.first_set_bit(@edges)
  @edges = masks.clear_first_set_bit(@edges)
  edge
}
