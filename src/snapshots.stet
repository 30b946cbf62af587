// Keeps copies of a heap, for the states that are stored or waiting. A heap differs little from the
// one before it, so the copies are cut into pieces, and share those that are the same.
part of heap

const max_piece_entries = 256

type Piece = Frozen<List<Entry>>

pub type Snapshot { pieces: List<Piece>, pub readonly heap: ProofOnly<AbstractHeap> }
  claim entries_of(@pieces) == @heap.entries

spec fn entries_of(pieces: [Piece]) -> [Entry] {
  last = pieces.last() else return []
  entries_of(pieces[..pieces.size - 1]) + last.value
}

pub fn Snapshot.empty() -> Snapshot {
  Snapshot { pieces: [], heap: proof_only(AbstractHeap.new()) }
}

// Shares what it can with an earlier snapshot.
pub fn AbstractHeap.snapshot(self, earlier: Snapshot) -> Snapshot {
  claim result.heap == self

  var pieces = List<Piece>(), at = 0
  while at < @entries.size {
    // Wherever the cuts fall, the pieces so far spell the entries so far.
    invariant entries_of(pieces) == @entries[..at]

    end = @piece_end(at)
    pieces.push(earlier.piece_for(@entries[at..end]))
    at = end
  }

  Snapshot { pieces, heap: proof_only(self) }
}

// Cutting by site, and not by position, leaves the other pieces alone when an entry comes or goes.
fn AbstractHeap.piece_end(self, start: Size) -> Int {
  beyond = @entries.get(start + max_piece_entries) else return @entries.size
  @place_for(roundest_site(@entries[start].site, beyond.site))
}

fn Snapshot.piece_for(self, entries: [Entry]) -> Piece {
  claim result.value == entries

  at = @pieces.partition_point(piece => piece.value[0].site < entries[0].site)
  if @pieces.get(at) is some(piece) and piece.value == entries { return piece }
  Frozen.of(copy entries)
}

pub fn Snapshot.restore(self) -> AbstractHeap {
  claim result == @heap

  var entries = List<Entry>()
  entries.reserve(@pieces.sum(piece => piece.value.size))
  for done, piece in @pieces {
    invariant entries == entries_of(@pieces[..done])

    entries.extend(piece.value)
  }

  AbstractHeap { entries }
}
