// Parts, where each one is kept, and the writes that it takes to move one.
import crc

pub data Part { number: Text, supplier: Text, description: Text }

// They're in the order of their numbers, and no number comes twice.
pub spec fn are_sorted_by_number(parts: [Part]) -> Bool {
  every i in 0..parts.size {
    every j in 0..i { parts[j].number < parts[i].number }
  }
}

// A node that keeps data. Shards keep the rows, and index nodes say which shard has each number.
pub type Place = shard(Int) | index(Int)

pub fn Place.name(self) -> Text {
  match self {
    :shard(n) => "shard-{n}"
    :index(n) => "index-{n}"
  }
}

// What a place keeps under a part number.
pub type Entry = row(Part) | pointer(Place)

pub type NodeCount = Int where 1 <= it <= 1000

pub data Layout { shards: NodeCount, indexes: NodeCount }

pub fn Layout.shard_of(self, supplier: Str) -> Place { :shard(bucket(supplier, @shards)) }

pub fn Layout.index_of(self, number: Str) -> Place { :index(bucket(number, @indexes)) }

pub fn Layout.places(self) -> List<Place> {
  List.filled_by(@shards, n => Place.shard(n + 1))
    + List.filled_by(@indexes, n => Place.index(n + 1))
}

// What a place should keep under a number, given the part that has that number, if any.
pub spec fn Layout.entry_for(self, place: Place, part: Part?) -> Entry? {
  live = part else return none
  if place == @shard_of(live.supplier) { return Entry.row(live) }
  if place == @index_of(live.number) { Entry.pointer(@shard_of(live.supplier)) } else { none }
}

// Nodes are numbered from 1.
fn bucket(key: Str, count: NodeCount) -> Int { Int(crc.crc32(0, key)) % count + 1 }

// A change to one part. A new part has no `before`.
pub data Move { before: Part?, after: Part }

// The supplier that gains a part by this move, if any.
pub fn Move.new_supplier(self) -> Text? {
  if @before?.supplier == @after.supplier { none } else { @after.supplier }
}

// Moves can be made together if no two start from one number, and no two end at one.
pub spec fn are_apart(moves: [Move]) -> Bool {
  every i, first in moves {
    every j, second in moves {
      i == j
        or (first.after.number != second.after.number
          and if first.before is some(part) { second.before?.number != part.number })
    }
  }
}

// The part that has this number before the moves, if it's one of theirs.
pub fn part_before(moves: [Move], number: Str) -> Part? {
  claim match result {
    some(part) => part.number == number and any move in moves { move.before == part }
    none => every move in moves { move.before?.number != number }
  }

  moves.first_where(move => move.before is some(part) and part.number == number)?.before
}

// The part that has this number after the moves, if it's one of theirs.
pub fn part_after(moves: [Move], number: Str) -> Part? {
  claim match result {
    some(part) => part.number == number and any move in moves { move.after == part }
    none => every move in moves { move.after.number != number }
  }

  moves.first_where(move => move.after.number == number)?.after
}

// Whether one of the parts has this number before the moves or after them.
pub spec fn touches(moves: [Move], number: Text) -> Bool {
  part_before(moves, number) is not none or part_after(moves, number) is not none
}

// Replaces what one place keeps under one number, if that's still `before`.
pub data Write { place: Place, number: Text, before: Entry?, after: Entry? }

// Whether this write takes a number that has to be free in the index.
pub fn Write.takes_number(self) -> Bool { @place is :index(_) and @before is none }

// Whether this write adds, alters or removes one of the supplier's rows.
pub fn Write.changes_row_of(self, supplier: Str) -> Bool {
  @before != @after and (is_row_of(@before, supplier) or is_row_of(@after, supplier))
}

fn is_row_of(entry: Entry?, supplier: Str) -> Bool {
  entry is some(:row(part)) and part.supplier == supplier
}

pub spec fn is_written(writes: [Write], place: Place, number: Text) -> Bool {
  any write in writes { write.place == place and write.number == number }
}

// Whether these writes turn the entries of the parts as they were into those of the parts as they
// will be.
pub spec fn Layout.is_plan(self, moves: [Move], writes: [Write]) -> Bool {
  opaque

  is_each_right = every write in writes { @is_needed(moves, write) }

  covers_all = every number: Text {
    @covers(writes, number, part_before(moves, number), part_after(moves, number))
  }

  starts_with_originals = every i, earlier in writes {
    every j, later in writes {
      if earlier.takes_number() and later.before is some(:row(_)) { j < i }
    }
  }

  are_apart(moves) and is_each_right and covers_all and starts_with_originals
}

spec fn Layout.is_needed(self, moves: [Move], write: Write) -> Bool {
  touches(moves, write.number)
    and write.before == @entry_for(write.place, part_before(moves, write.number))
    and write.after == @entry_for(write.place, part_after(moves, write.number))
}

// The old row and the new row under a number are both written, and so is its index entry, unless
// that stays the same.
pub spec fn Layout.covers(
  self,
  writes: [Write],
  number: Text,
  before: Part?,
  after: Part?,
) -> Bool {
  index = @index_of(number)
  covers_old = if before is some(part) {
    is_written(writes, @shard_of(part.supplier), number)
  } else {
    true
  }

  covers_new = if after is some(part) {
    is_written(writes, @shard_of(part.supplier), number)
  } else {
    true
  }

  covers_old
    and covers_new
    and (is_written(writes, index, number) or @entry_for(index, before) == @entry_for(index, after))
}

// The order in which writes are marked. Original rows come first, so that they're known to be
// current when a collision is found. New numbers come next. Moves compete only for those two, and
// all mark them by number, so no two wait for each other. New rows come last, so that a part
// doesn't count as its new supplier's until nothing can collide.
type Stage = original_row | new_number | old_number | new_row

table stage(place: Place, before: Entry?) -> Stage {
  :shard(_) | some(_) => :original_row
  :index(_) | none    => :new_number
  :index(_) | some(_) => :old_number
  :shard(_) | none    => :new_row
}

// The writes that make some moves at once, in the order in which they're marked. If a new number is
// `suspect`ed of being taken, it goes ahead of the others, so that a refusal names that one.
pub fn Layout.plan(self, moves: [Move], suspect: Text? = none) -> List<Write> {
  proved require are_apart(moves)
  claim @is_plan(moves, result)
  claim if moves.size > 0 { result.size > 0 }

  var writes = List<Write>()
  for at, move in moves {
    invariant every write in writes { @is_needed(moves, write) }
    invariant every done in moves[..at] {
      if done.before is some(part) {
        @covers(writes, part.number, part, part_after(moves, part.number))
      }
    }

    invariant every done in moves[..at] {
      if part_before(moves, done.after.number) is none {
        @covers(writes, done.after.number, none, done.after)
      }
    }

    if move.before is some(part) {
      writes += @writes_under(part.number, part, part_after(moves, part.number))
    }

    if part_before(moves, move.after.number) is none {
      writes += @writes_under(move.after.number, none, move.after)
    }
  }

  spec unsorted = writes

  writes = in_marking_order(writes, suspect)
  prove every place: Place {
    every number: Text {
      is_written(writes, place, number) == is_written(unsorted, place, number)
    }
  }

  writes
}

fn in_marking_order(take writes: List<Write>, suspect: Text?) -> List<Write> {
  claim is_permutation(result, old writes)
  claim every i, earlier in result {
    every j, later in result {
      if earlier.takes_number() and later.place is :shard(_) and later.before is not none { j < i }
    }
  }

  writes.sort_by(
    write => (Int(stage(write.place, write.before)), suspect != write.number, write.number[..])
  )
  writes
}

// The writes that pass a number from one part to another, or to the same part as it will be.
fn Layout.writes_under(self, number: Str, before: Part?, after: Part?) -> List<Write> {
  proved require before is not none or after is not none
  proved require if before is some(part) { part.number == number }
  proved require if after is some(part) { part.number == number }
  claim @covers(result, number, before, after)
  claim every write in result {
    write.number == number
      and write.before == @entry_for(write.place, before)
      and write.after == @entry_for(write.place, after)
  }

  old_home = before.map(part => @shard_of(part.supplier))
  home = after.map(part => @shard_of(part.supplier))
  old_row = before.map(part => Entry.row(part))
  row = after.map(part => Entry.row(part))
  if home is some(place) and old_home == place {
    return [Write { place, number, before: old_row, after: row }]
  }

  var writes: List<Write> = [
    Write {
      place: @index_of(number),
      number,
      before: old_home.map(shard => Entry.pointer(shard)),
      after: home.map(shard => Entry.pointer(shard)),
    },
  ]

  if old_home is some(place) {
    writes.push(Write { place, number, before: old_row, after: none })
  }

  if home is some(place) {
    writes.push(Write { place, number, before: none, after: row })
  }

  writes
}
