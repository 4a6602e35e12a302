// Parts, where each one is kept, and the writes that it takes to move one.
import crc

pub data Part { number: Text, supplier: Text, description: Text }

// A node that keeps data. Shards keep the rows, and index nodes say which shard has each number.
pub type Place = shard(Int) | index(Int)

pub fn Place.name(self) -> Text {
  match self {
    :shard(n) => "shard-{n}"
    :index(n) => "index-{n}"
  }
}

// What a place keeps under a part number.
pub type Entry = row(Part) | pointer(Place)

pub type NodeCount = Int where 1 <= it <= 1000

pub data Layout { shards: NodeCount, indexes: NodeCount }

pub fn Layout.shard_of(self, supplier: Str) -> Place { :shard(bucket(supplier, @shards)) }

pub fn Layout.index_of(self, number: Str) -> Place { :index(bucket(number, @indexes)) }

pub fn Layout.places(self) -> List<Place> {
  List.filled_by(@shards, n => Place.shard(n + 1))
    + List.filled_by(@indexes, n => Place.index(n + 1))
}

// What a place should keep under a number, given the part that has that number, if any.
pub spec fn Layout.entry_for(self, place: Place, part: Part?) -> Entry? {
  live = part else return none
  if place == @shard_of(live.supplier) { return Entry.row(live) }
  if place == @index_of(live.number) { Entry.pointer(@shard_of(live.supplier)) } else { none }
}

// Nodes are numbered from 1.
fn bucket(key: Str, count: NodeCount) -> Int { Int(crc.crc32(0, key)) % count + 1 }

// A change to one part. A new part has no `before`.
pub data Move { before: Part?, after: Part }

// The supplier that gains a part by this move, if any.
pub fn Move.new_supplier(self) -> Text? {
  if @before?.supplier == @after.supplier { none } else { @after.supplier }
}

// Whether the part has this number before the move or after it.
pub spec fn Move.touches(self, number: Text) -> Bool {
  @after.number == number or (@before is some(part) and part.number == number)
}

pub spec fn Move.part_before(self, number: Text) -> Part? {
  if @before is some(part) and part.number == number { part } else { none }
}

pub spec fn Move.part_after(self, number: Text) -> Part? {
  if @after.number == number { @after } else { none }
}

// Replaces what one place keeps under one number, if that's still `before`.
pub data Write { place: Place, number: Text, before: Entry?, after: Entry? }

// Whether this write takes a number that has to be free in the index.
pub fn Write.takes_number(self) -> Bool { @place is :index(_) and @before is none }

pub spec fn is_written(writes: [Write], place: Place, number: Text) -> Bool {
  any write in writes { write.place == place and write.number == number }
}

// Whether these writes turn the entries of the part as it was into those of the part as it will be.
pub spec fn Layout.is_plan(self, move: Move, writes: [Write]) -> Bool {
  opaque

  number = move.after.number
  is_each_right = every write in writes {
    move.touches(write.number)
      and write.before == @entry_for(write.place, move.part_before(write.number))
      and write.after == @entry_for(write.place, move.part_after(write.number))
  }

  home = @shard_of(move.after.supplier)
  covers_new = is_written(writes, home, number)
    and (is_written(writes, @index_of(number), number)
      or (move.part_before(number) is some(part) and @shard_of(part.supplier) == home))

  covers_old = if move.before is some(part) {
    is_written(writes, @shard_of(part.supplier), part.number)
      and (part.number == number or is_written(writes, @index_of(part.number), part.number))
  } else {
    true
  }

  starts_with_original = if move.before is some(part) {
    writes.size > 0
      and writes[0].place == @shard_of(part.supplier)
      and writes[0].number == part.number
  } else {
    true
  }

  ends_with_new_row = every at, write in writes {
    (write.after is some(:row(_))) == (at == writes.size - 1)
  }

  is_each_right and covers_new and covers_old and starts_with_original and ends_with_new_row
}

// The writes that make a move, in the order in which they're marked. The original row comes first,
// so that it's known to be current when a collision is found. The new number comes next, so that a
// move which has got it never waits for another move that's waiting too. The new row comes
// last, so that a collision is found before a closed supplier is.
pub fn Layout.plan(self, move: Move) -> List<Write> {
  claim @is_plan(move, result) and result.size > 0

  number = move.after.number
  home = @shard_of(move.after.supplier)
  index = @index_of(number)
  take_number = Write { place: index, number, before: none, after: Entry.pointer(home) }
  add_row = Write { place: home, number, before: none, after: Entry.row(move.after) }
  original = move.before else return [take_number, add_row]

  old_home = @shard_of(original.supplier)
  remove_row = Write {
    place: old_home,
    number: original.number,
    before: Entry.row(original),
    after: none,
  }

  if original.number != number {
    free_number = Write {
      place: @index_of(original.number),
      number: original.number,
      before: Entry.pointer(old_home),
      after: none,
    }

    [remove_row, take_number, free_number, add_row]
  } else if old_home != home {
    [remove_row, Write { ..take_number, before: Entry.pointer(old_home) }, add_row]
  } else {
    [Write { ..add_row, before: Entry.row(original) }]
  }
}
