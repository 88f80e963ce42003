// A batch is the positions that are drawn in one go. It's gathered from the pieces in which uploads
// are read.
import ./positions { Report }
import ./uploads { Piece }

// A position from before a long stop makes its track sweep all of that stop again, once for each
// batch, so small batches are slow. Large ones take memory, since a track lists the strips that
// each one draws.
pub const full_size = 50_000

pub type Batch { pub readonly reports: List<Report> = [] }

pub fn Batch.new() -> Batch { Batch {} }
pub fn Batch.add(edit self, take piece: Piece) { @reports.append(piece) }
pub fn Batch.is_full(self) -> Bool { @reports.size >= full_size }

// Returns its positions, and starts the next batch.
pub fn Batch.hand_over(edit self) -> List<Report> { replace(edit @reports, []) }
