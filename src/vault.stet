// The files that hold the pieces' bytes. The store decides which of them exist: it lists a file
// before the file is written, and marks it as unneeded before it's deleted. So a crash leaves no
// stray file, and a file that the store doesn't know is never touched.
import clock
import codec
import io
import tasks
import server/saved_state
import ./node { Node }
import ./refusal { Refusal }
import ./spots { Spot }
import ./state { State, change, change_if_room, database }
import ./units { Digest, FileId, PieceId, id_of }

// Writes a new file, and once it's safely on disk, runs the change `keep`, which puts it in a row.
pub fn store(
  node: Node,
  bytes: [u8],
  keep: pure fn(edit State, FileId) fails Refusal allowing clock.Rerunnable,
) {
  // **Rule 4.** A piece is confirmed only once its bytes and its file's name are on disk.
  claim if succeeds { write returned _ }
  claim before State.finish_file(_, finished) {
    any write(path, written) returned _ { path == path_of(node, finished) and written == bytes }
  }

  // allow(slow-guard): it looks at 32 bytes, once for each piece.
  file: FileId = codec.hex(Random.bytes(16))
  change_if_room(state => state.begin_file(file))
  {
    write(path_of(node, file), bytes)
    change(state => {
      state.finish_file(file)
      keep(edit state, file)
    })
  } catch refusal {
    change(state => state.abandon_file(file)) catch _ {}  // The hourly upkeep tries again.
    fail refusal
  }
}

fn path_of(node: Node, file: FileId) -> Path { "{node.pieces_folder}/{file}" }

fn write(path: Path, bytes: [u8]) {
  claim if succeeds { io.File.sync returned _ and io.sync_parent returned _ }
  claim never uses files except [
    io.create_new,
    io.File.write_at_yielding,
    io.File.sync,
    io.sync_parent,
  ]
  claim before io.File.sync(_) {
    any io.File.write_at_yielding(_, offset, written) returned _ {
      offset == 0 and written == bytes
    }
  }

  claim before io.sync_parent(synced) { synced == path and io.File.sync returned _ }

  {
    output = io.create_new(path, none)
    output.write_at_yielding(0, bytes)
    output.sync()
    io.sync_parent(path)
  } catch failure {
    Log.line("can't write a piece: {failure}")
    fail if failure.reason is :full { Refusal.full } else { Refusal.busy }
  }
}

// Returns the piece's exact bytes, or fails.
pub fn load(node: Node, file: FileId, id: PieceId) -> List<u8> {
  claim if succeeds { id_of(result) == id }

  bytes = io.read(path_of(node, file)) catch failure { fail refusal_for(failure) }
  if id_of(bytes) != id {
    Log.line("the file {file} no longer holds the piece {id}")
    fail Refusal.damaged
  }

  bytes
}

// Answers a spot check from the file as it is. Only that spot is read.
pub fn answer(node: Node, file: FileId, spot: Spot) -> Digest {
  bytes = io.open(path_of(node, file)).read_exact(spot.offset, spot.length) catch failure {
    fail refusal_for(failure)
  }

  spot.answer(bytes else fail Refusal.damaged)
}

fn refusal_for(failure: io.Error) -> Refusal {
  Log.line("can't read a piece: {failure}")
  if failure.reason.is_transient() or failure.reason is :canceled { :busy } else { :damaged }
}

// Deletes the files that are marked as unneeded, until the node stops.
pub fn sweep(node: Node) {
  while not tasks.is_canceled() {
    sweep_once(node) catch _ { _ = tasks.sleep(1m) }
  }
}

fn sweep_once(node: Node) {
  // **Rule 2.** A file is deleted only if the records list it as unneeded.
  claim never uses files except [delete, io.sync, saved_state.Store]
  claim before delete(path) {
    any State.unneeded_files(_) returned listed {
      any file in listed { path == path_of(node, file) }
    }
  }

  news = database.watch(state => not state.unneeded_files().is_empty())
  if not news.key.wait_until(test: () => news.is_due()) { return }

  // A file that can't be deleted is tried again later, and doesn't hold up the rest.
  files = database.state().unneeded_files()
  var deleted = List<FileId>()
  for file in files {
    if delete(path_of(node, file)) { deleted.push(file) }
  }

  io.sync(node.pieces_folder)
  change(state => state.forget_files(deleted))
  if deleted.size < files.size { fail Refusal.busy }
}

// Returns true if the file is gone.
fn delete(path: Path) -> Bool {
  claim never uses files except [io.remove]
  claim before io.remove(removed, _) { removed == path }

  io.remove(path, durable: false) catch failure {
    if failure.reason is :missing { return true }
    Log.line("can't delete a piece: {failure}")
    return false
  }

  true
}
