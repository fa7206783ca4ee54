// Rows of bytes, of any length, each under an id.
//
// A row is cut into pieces that fit in a tree, and ends with the first piece that isn't full, even
// if that's empty. First pieces have a tree to themselves, so a scan of short rows reads no others.

part proofs/table

import ./disk { BlockSize, Disk, Reader }
import ./page { Cell, Key }
import ./tree { Cursor, Tree }

pub data Table { heads: Tree, tails: Tree }

// Whether both trees are sound, and each first piece is filed under just an id.
pub spec fn Table.is_sound(self, store: Disk) -> Bool {
  @heads.is_sound(store) and @tails.is_sound(store) and every head in @heads.entries(store) {
    head.key.label.is_empty() and Size.of(head.key.number) is not none
  }
}

// The ids of its rows, in order.
pub spec fn Table.ids(self, store: Disk) -> [Int] {
  @heads.entries(store).map(head => head.key.number)
}

pub spec fn Table.row(self, store: Disk, id: Int) -> [u8]? {
  opaque
  head = try @heads.entries(store).first_where(entry => entry.key.number == id)
  @whole_row(store, id, head.value)
}

// A later piece's key has the row's id as its label.
const id_size = 8

fn piece_size(block_size: BlockSize) -> Int { tree.max_entry_size(block_size) - id_size }

fn head_key(id: Int) -> Key { Key { label: [], number: id } }

pub fn Table.new(edit store: Disk) -> Table {
  Table { heads: Tree(edit store), tails: Tree(edit store) }
}

pub fn Table.size(self, edit reader: Reader) -> Int { @heads.size(edit reader) }

// Guesses how many rows start in one block.
pub fn Table.rows_per_block(self, edit reader: Reader) -> Int {
  @heads.entries_per_leaf(edit reader, head_key(0))
}

// Adds a row, or replaces it.
pub fn Table.put(self, edit store: Disk, id: Int, row: [u8]) {
  @put_from(edit store, id, 0, row)
  @remove_tails(edit store, id, row.size / piece_size(store.block_size) + 1)
}

// Adds to a row that has `old_size` bytes, and rewrites only its last piece.
pub fn Table.append(self, edit store: Disk, id: Int, old_size: Size, more: [u8]) {
  size = piece_size(store.block_size)
  last = old_size / size
  var reader = store.reader()
  var rest = @get_part(edit reader, id, Size(last * size), old_size)
  rest.extend(more)
  @put_from(edit store, id, last, rest)
}

// Stores the end of a row, which starts with the piece that has the number `first`.
fn Table.put_from(self, edit store: Disk, id: Int, first: Int, rest: [u8]) {
  size = piece_size(store.block_size)
  label = u64(id).be_bytes()
  for n in 0..=rest.size / size {
    piece = rest[n * size..min(rest.size, (n + 1) * size)]
    if first + n == 0 {
      @heads.put(edit store, head_key(id), piece)
    } else {
      @tails.put(edit store, Key { label, number: first + n }, piece)
    }
  }
}

pub fn Table.remove(self, edit store: Disk, id: Int) {
  if not @heads.remove(edit store, head_key(id)) { panic("only a row that exists is removed") }
  @remove_tails(edit store, id, 1)
}

fn Table.remove_tails(self, edit store: Disk, id: Int, first: Int) {
  label = u64(id).be_bytes()
  var number = first
  while @tails.remove(edit store, Key { label, number }) { number += 1 }
}

pub fn Table.get(self, edit reader: Reader, id: Int) -> List<u8>? {
  claim if @is_sound(reader.disk) { result == @row(reader.disk, id) }

  var row = copy (try @heads.get(edit reader, head_key(id)))
  proof if @is_sound(reader.disk) {
    @row_starts_with(reader.disk, Cell { key: head_key(id), value: row })
  }

  if row.size >= piece_size(reader.block_size()) {
    var tails = @tails.cursor(edit reader)
    add_tails(edit tails, edit reader, id, edit row)
  }

  row
}

// Returns the bytes from `start` up to `end` of a row that has them.
pub fn Table.get_part(self, edit reader: Reader, id: Int, start: Size, end: Size) -> List<u8> {
  size = piece_size(reader.block_size())
  label = u64(id).be_bytes()
  var part = List<u8>(), at: Int = start
  part.reserve(end - start)
  while at < end {
    number = at / size
    found = if number == 0 {
      @heads.get(edit reader, head_key(id))
    } else {
      @tails.get(edit reader, Key { label, number })
    }

    piece = found else panic("the row is as long as its caller says")
    stop = min(end, (number + 1) * size)
    part.extend(piece[at - number * size..stop - number * size])
    at = stop
  }

  part
}

// Adds the rest of a row to its first piece, which is full.
fn add_tails(edit tails: Cursor, edit reader: Reader, id: Int, edit row: List<u8>) {
  spec store = old reader.disk
  claim every rows: Table {
    if (old tails).is_in(rows.tails, store) and rows.tails.is_sound(store) {
      tails.is_in(rows.tails, store) and row == old row + rows.rest_of_row(store, id)
    }
  }

  tails.seek(edit reader, Key { label: u64(id).be_bytes(), number: 1 })
  loop {
    invariant every rows: Table {
      if (old tails).is_in(rows.tails, store) and rows.tails.is_sound(store) {
        tails.is_in(rows.tails, store)
          and tails.ahead(store) is some(pieces)
          and row + joined(pieces, piece_size(store.block_size))
            == old row + rows.rest_of_row(store, id)
      }
    }

    piece = (tails.next(edit reader) else panic("a full piece has another after it")).value
    row.extend(piece)
    if piece.size < piece_size(reader.block_size()) { return }
  }
}

// Visits every row, in order of id.
pub fn Table.each<E>(self, edit reader: Reader, visit: fn(Int, [u8]) fails E) fails E {
  var rows = @rows(edit reader)
  rows.rewind(edit reader)
  while rows.next(edit reader) is some(id) { visit(id, rows.row()) }
}

// Reads rows one after another, and reads no block twice if their ids rise. A row that has several
// pieces is put together in `long_row`.
pub type Rows {
  pub readonly table: Table,
  heads: Cursor,
  tails: Cursor,
  head: [u8] = [],
  long_row: List<u8> = [],
}

pub spec fn Rows.is_sound(self, store: Disk) -> Bool {
  @table.is_sound(store) and @heads.is_in(@table.heads, store) and @tails.is_in(@table.tails, store)
}

// The ids of the rows that `next` has yet to give. There's no such list before `rewind` or
// `skip_to`.
pub spec fn Rows.ahead(self, store: Disk) -> [Int]? {
  heads = try @heads.ahead(store)
  if not @is_sound(store) or not heads.all(head => @table.heads.entries(store).has(head)) {
    return none
  }

  heads.map(head => head.key.number)
}

pub fn Table.rows(self, edit reader: Reader) -> Rows {
  from reader

  claim result.table == self and result.is_sound(reader.disk) == @is_sound(reader.disk)

  Rows { table: self, heads: @heads.cursor(edit reader), tails: @tails.cursor(edit reader) }
}

// Moves to just before the first row.
pub fn Rows.rewind(edit self, edit reader: Reader) {
  spec store = old reader.disk
  claim if (old self).is_sound(store) { @ahead(store) == @table.ids(store) }

  @heads.seek(edit reader, head_key(0))
  prove if @table.is_sound(store) {
    tree.from_key(@table.heads.entries(store), head_key(0)) == @table.heads.entries(store)
  }
}

// Moves to just before the first row whose id isn't below `start`.
pub fn Rows.skip_to(edit self, edit reader: Reader, start: Int) {
  spec store = old reader.disk
  claim if (old self).is_sound(store) {
    @ahead(store) == @table.ids(store).filter(id => id >= start)
  }

  @heads.seek(edit reader, head_key(start))
}

// The row that `next` or `go_to` last moved to.
pub inline fn Rows.row(self) -> [u8] {
  if @long_row.is_empty() { @head } else { @long_row }
}

// Moves to the next row, and returns its id.
pub inline fn Rows.next(edit self, edit reader: Reader) -> Int? {
  spec store = old reader.disk
  claim if (old self).ahead(store) is some(ids) {
    if result is some(id) {
      @ahead(store) is some(rest) and ids == [id] + rest and @table.row(store, id) == @row()
    } else {
      ids.is_empty()
    }
  }

  head = try @heads.next(edit reader)
  proof if (old self).ahead(store) is not none { @table.row_starts_with(store, head) }
  @load(edit reader, head)
  head.key.number
}

// Moves to a row that exists.
pub fn Rows.go_to(edit self, edit reader: Reader, id: Int) {
  spec store = old reader.disk
  claim if (old self).is_sound(store) {
    @is_sound(store) and @table.ids(store).has(id) and @table.row(store, id) == @row()
  }

  @heads.seek(edit reader, head_key(id))
  head = @heads.next(edit reader) else panic("each id has a row")
  if head.key.number != id { panic("each id has a row") }
  proof if (old self).is_sound(store) { @table.row_starts_with(store, head) }
  @load(edit reader, head)
}

inline fn Rows.load(edit self, edit reader: Reader, head: Cell) {
  from self, reader, head

  spec store = old reader.disk
  claim if (old self).is_sound(store) {
    @is_sound(store) and @row() == @table.whole_row(store, head.key.number, head.value)
  }

  @head = head.value
  @long_row.clear()
  if head.value.size < piece_size(reader.block_size()) { return }
  @long_row.extend(head.value)
  add_tails(edit @tails, edit reader, head.key.number, edit @long_row)
}

// Returns each row's id and size, or none unless the trees' entries are just the pieces of whole
// rows.
internal fn Table.row_sizes(self, edit reader: Reader) -> List<(Int, Int)>? {
  spec store = old reader.disk
  spec is_readable =
    @heads.is_sound(store) and @heads.entries(store).all(head => head.key.number >= 0)
  claim if is_readable and result is not none {
    @heads.entries(store).all(head => head.key.label.is_empty())
  }

  full = piece_size(reader.block_size())
  var heads = @heads.cursor(edit reader)
  var tails = @tails.cursor(edit reader)
  var rows = List<(Int, Int)>()
  heads.seek(edit reader, head_key(0))
  tails.seek(edit reader, head_key(0))
  while heads.next(edit reader) is some(head) {
    invariant if is_readable {
      heads.ahead(store) is some(ahead)
        and every each in @heads.entries(store) { each.key.label.is_empty() or ahead.has(each) }
    }

    if head.key.label.size > 0 or head.value.size > full { return none }
    label = u64(head.key.number).be_bytes()
    var last_size = head.value.size, number = 0
    while last_size == full {
      number += 1
      piece = try tails.next(edit reader)
      if piece.key != (Key { label, number }) { return none }
      last_size = piece.value.size
    }

    rows.push((head.key.number, number * full + last_size))
  }

  if tails.next(edit reader) is none { rows } else { none }
}
