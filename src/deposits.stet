// The pieces that this node holds for its partners.
import server/store
import ./refusal { Refusal }
import ./swaps { Swaps }
import ./units { FileId, Name, PieceId, PieceSize, bytes_in, footprint, max_pieces, page_size }

pub data Deposit { size: PieceSize, file: FileId }

pub type DepositKey = (Name, PieceId)

pub data DepositIndexes { usage: store.Index<Name>, file: store.Index<FileId> }

pub DepositIndexes is store.Indexes<DepositKey, Deposit> {
  fn add_keys(edit self, key: DepositKey, deposit: Deposit) {
    @usage.add_amount(key.0, footprint(deposit.size))
    @file.add_unique(deposit.file)
  }
}

pub type Deposits {
  pub readonly rows: store.Table<DepositKey, Deposit, store.InMemory, DepositIndexes> =
    store.Table(),
  // How many pieces partners have withdrawn, and the latest. `State.rules` tells a withdrawal from
  // a discard by these.
  pub readonly withdrawals: Size = 0,
  pub readonly last_withdrawn: DepositKey? = none,
}

pub Deposits is store.Tables

pub fn Deposits.new() -> Deposits { Deposits {} }

pub fn Deposits.bytes_used_by(self, name: Name) -> Size { @rows.sum_by(it => it.usage, name) }

pub fn Deposits.get(self, name: Name, id: PieceId) -> Deposit {
  // Neither the answer nor the refusal depends on anyone else's pieces.
  claim if @rows.row((name, id)) is some(held) {
    succeeds and result == held
  } else {
    fails :missing
  }

  @rows.get((name, id)) else fail Refusal.missing
}

// A piece that's already here needs no more room, so a deposit can always be repeated.
pub fn Deposits.check_room(self, swaps: Swaps, name: Name, id: PieceId, size: PieceSize) {
  swap = swaps.get(name)

  // A piece that arrived after the notice wouldn't get a full grace period.
  if swap.notice is not none { fail Refusal.ending }
  if @rows.has((name, id)) { return }
  if footprint(size) > bytes_in(swap.terms.takes) - @bytes_used_by(name) { fail Refusal.quota }
  if @rows.count_under(name) >= max_pieces { fail Refusal.quota }
}

// Returns the file that held this piece before, if any.
pub fn Deposits.put(edit self, swaps: Swaps, name: Name, id: PieceId, deposit: Deposit) -> FileId? {
  @check_room(swaps, name, id, deposit.size)
  replaced = @rows.get((name, id))?.file
  @rows.put((name, id), deposit)
  replaced
}

// The partner's own request to delete a piece. Returns the file that held it.
pub fn Deposits.withdraw(edit self, name: Name, id: PieceId) -> FileId {
  claim @rows.differs_only_at(old @rows, (name, id))
  claim if succeeds { @last_withdrawn == (name, id) and not @rows.has((name, id)) }

  file = @get(name, id).file
  @rows.remove((name, id))
  @withdrawals += 1
  @last_withdrawn = (name, id)
  file
}

// Discards up to `limit` of a partner's pieces, and returns the files that held them.
pub fn Deposits.discard(edit self, name: Name, limit: Size) -> List<FileId> {
  @rows.remove_range(:under(name), limit).map(((_, held)) => held.file)
}

pub fn Deposits.page(self, name: Name, after: PieceId?) -> List<(DepositKey, Deposit)> {
  claim every (key, held) in result { key.0 == name and @rows.row(key) == held }

  rows = @rows.all().under(name).limit(page_size)
  if after is some(id) { rows.after((name, id)).to_list() } else { rows.to_list() }
}
