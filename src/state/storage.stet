// The pieces that are stored here, and the files that hold them.
part of state

// A file that no piece's row holds. `since` is in `State.hours_run`.
type LooseFile = being_written(since: Hour) | unneeded

// ## Partners' pieces

pub fn State.deposit(edit self, name: Name, id: PieceId, deposit: Deposit) {
  if @deposits.put(@swaps, name, id, deposit) is some(replaced) { @release_file(replaced) }
}

pub fn State.withdraw(edit self, name: Name, id: PieceId) {
  @release_file(@deposits.withdraw(name, id))
}

// ## The owner's pieces

pub fn State.add_piece(edit self, id: PieceId, size: PieceSize, file: FileId) {
  if @pieces.put(id, size, file, @hour) is some(replaced) { @release_file(replaced) }
}

pub fn State.forget_piece(edit self, id: PieceId) {
  if @pieces.forget(id) is some(file) { @release_file(file) }
}

pub fn State.is_forgotten(self, id: PieceId) -> Bool {
  @pieces.is_forgotten(id, @swaps.by_partner.keys() + @peers.all().keys())
}

// ## Files that no row holds

fn State.holds_file(self, file: FileId) -> Bool {
  @deposits.rows.count_by(it => it.file, file) > 0 or @pieces.rows.count_by(it => it.file, file) > 0
}

pub fn State.begin_file(edit self, file: FileId) {
  @loose_files.insert(file, :being_written(@hours_run()))
}

// Call this in the change that puts the file in a row.
pub fn State.finish_file(edit self, file: FileId) {
  if @loose_files.get(file) is not some(:being_written(_)) { fail Refusal.busy }
  @loose_files.remove(file)
}

// This does nothing to a file that was finished after all, by a change whose outcome was unknown.
pub fn State.abandon_file(edit self, file: FileId) {
  if @loose_files.has(file) { @release_file(file) }
}

fn State.release_file(edit self, file: FileId) { @loose_files.put(file, :unneeded) }

pub fn State.unneeded_files(self) -> List<FileId> {
  claim every file in result { @loose_files.row(file) == :unneeded }

  var files = List<FileId>()
  for row in @loose_files.all() {
    if row.value() is :unneeded { files.push(row.key()) }
    if files.size == batch_size { break }
  }

  files
}

pub fn State.forget_files(edit self, deleted: [FileId]) {
  for file in deleted { @loose_files.remove(file) }
}
