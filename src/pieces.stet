// The owner's pieces. The node keeps its own copy of each, to hand out and to judge answers by.
import server/store
import ./refusal { Refusal }
import ./units { FileId, PieceId, PieceSize, max_pieces, page_size }

pub data Piece { size: PieceSize, file: FileId }

pub data PieceIndexes { file: store.Index<FileId> }

pub PieceIndexes is store.Indexes<PieceId, Piece> {
  fn add_keys(edit self, _id: PieceId, piece: Piece) { @file.add_unique(piece.file) }
}

pub type Pieces {
  pub readonly rows: store.Table<PieceId, Piece, store.InMemory, PieceIndexes> = store.Table(),
}

pub Pieces is store.Tables

pub fn Pieces.new() -> Pieces { Pieces {} }

pub fn Pieces.get(self, id: PieceId) -> Piece { @rows.get(id) else fail Refusal.missing }

pub fn Pieces.page(self, after: PieceId?) -> List<(PieceId, Piece)> {
  rows = @rows.all().limit(page_size)
  if after is some(id) { rows.after(id).to_list() } else { rows.to_list() }
}

// Returns the file that held this piece before, if any.
pub fn Pieces.put(edit self, id: PieceId, size: PieceSize, file: FileId) -> FileId? {
  earlier = @rows.get(id)
  if earlier is none and @rows.size() >= max_pieces { fail Refusal.quota }
  @rows.put(id, Piece { size, file })
  earlier?.file
}

// Returns the file that held it.
pub fn Pieces.forget(edit self, id: PieceId) -> FileId {
  piece = @get(id)
  @rows.remove(id)
  piece.file
}
