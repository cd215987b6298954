// What this node does in a call as an honest partner, with the other member's pieces.
import ./deposits { Deposits }
import ./link { Link }
import ./node { Node }
import ./partner
import ./refusal { Refusal }
import ./requests { Task }
import ./spots { Spot }
import ./state { change, database }
import ./units { Name, Nonce, PieceId, PieceSize, bytes_in, footprint, max_pieces }

// What one call has done so far. Only so much counts as new, so the call ends whatever it's asked.
pub type Duties {
  collected: Set<PieceId> = Set(),
  bytes_collected: Size = 0,
  answered: Map<PieceId, Nonce> = Map(),  // each one's latest check, since it was last collected
  damaged: Set<PieceId> = Set(),          // those that it couldn't read, and hasn't collected since
}

pub fn Duties.new() -> Duties { Duties {} }

pub fn Duties.collected_count(self) -> Size { @collected.size }

// Has each piece's next answer count as new.
pub fn Duties.forget_answers(edit self) { @answered.clear() }

// Returns true if it did something new, so that another poll may bring more.
pub fn Duties.carry_out(edit self, node: Node, edit link: Link, task: Task) -> Bool {
  // **Rule 2.** A piece is deleted only if the member's node named it.
  claim before Deposits.withdraw(_, holder, deleted) {
    holder == old link.name and task is :release(named) and deleted == named
  }

  match task {
    :release(id) => release(edit link, id)
    :collect(id, size) => @collect(node, edit link, id, size)
    :check(id, spot) => @answer(node, edit link, id, spot) catch Refusal(refusal) {
      if refusal is not :missing | :damaged { fail refusal }

      // The download was cut off, or the piece has been lost since.
      @collect(node, edit link, id, spot.length)
    }
  }
}

// Whether this node has that member's piece, as far as the call has found.
pub fn Duties.can_answer(self, name: Name, id: PieceId) -> Bool {
  database.state().deposits.rows.has((name, id)) and not @damaged.has(id)
}

// Returns true if it was new.
pub fn Duties.answer(edit self, node: Node, edit link: Link, id: PieceId, spot: Spot) -> Bool {
  if @answered.get(id) == spot.nonce { return false }  // Two polls have shown the same check.

  digest = partner.prove_spot(node, link.name, id, spot) catch :damaged {
    @damaged.add(id)
    fail Refusal.damaged
  }

  _ = link.ask("ANSWER {id} {spot.nonce} {digest}")
  is_new = not @answered.has(id)
  @answered[id] = spot.nonce
  is_new
}

fn release(edit link: Link, id: PieceId) -> Bool {
  name = link.name
  was_held = database.state().deposits.rows.has((name, id))
  if was_held { change(state => state.withdraw(name, id)) }
  _ = link.ask("RELEASED {id}")
  was_held
}

// `min_size` spares a download that couldn't be kept. The deposit goes by the real size.
fn Duties.collect(
  edit self,
  node: Node,
  edit link: Link,
  id: PieceId,
  min_size: PieceSize,
) -> Bool {
  saved = database.state()
  saved.deposits.check_room(saved.swaps, link.name, id, min_size)

  has_had_enough = @collected.size >= max_pieces
    or @bytes_collected >= bytes_in(saved.swaps.get(link.name).terms.takes)
  if has_had_enough or @collected.has(id) { return false }

  bytes = link.download("COLLECT {id}", id)
  partner.deposit(node, link.name, id, bytes)
  @collected.add(id)
  @bytes_collected += footprint(bytes.size)
  _ = @answered.swap_remove(id)
  @damaged.swap_remove(id)
  true
}

// Returns the pieces that the member has lost, and that this node holds for it.
pub fn list_returns(edit link: Link) -> List<PieceId> {
  wanted = requests.list_all(edit link, "WANTED").map(line => line.id)
  saved = database.state()
  wanted.filter(id => saved.deposits.rows.has((link.name, id)))
}

pub fn give_back(node: Node, edit link: Link, id: PieceId) {
  bytes = partner.fetch(node, link.name, id)
  _ = link.ask("RETURN {id} {bytes.size}", bytes)
}
