// Parts, where each one is kept, and the writes that it takes to move one.
import crc

pub data Part { number: Text, supplier: Text, description: Text }

// A node that keeps data. Shards keep the rows, and index nodes say which shard has each number.
pub type Place = shard(Int) | index(Int)

pub fn Place.name(self) -> Text {
  match self {
    :shard(n) => "shard-{n}"
    :index(n) => "index-{n}"
  }
}

// What a place keeps under a part number.
pub type Entry = row(Part) | pointer(Place)

pub type NodeCount = Int where 1 <= it <= 1000

pub data Layout { shards: NodeCount, indexes: NodeCount }

pub fn Layout.shard_of(self, supplier: Str) -> Place { :shard(bucket(supplier, @shards)) }

pub fn Layout.index_of(self, number: Str) -> Place { :index(bucket(number, @indexes)) }

pub fn Layout.places(self) -> List<Place> {
  List.filled_by(@shards, n => Place.shard(n + 1))
    + List.filled_by(@indexes, n => Place.index(n + 1))
}

// Nodes are numbered from 1.
fn bucket(key: Str, count: NodeCount) -> Int { Int(crc.crc32(0, key)) % count + 1 }

// A change to one part. A new part has no `before`.
pub data Move { before: Part?, after: Part }

// Replaces what one place keeps under one number, if that's still `before`.
pub data Write { place: Place, number: Text, before: Entry?, after: Entry? }

// Whether this write takes a number that has to be free in the index.
pub fn Write.takes_number(self) -> Bool { @place is :index(_) and @before is none }

// The writes that make a move, in the order in which they're marked. The original row comes first,
// so that it's known to be current when a collision is found. The new number comes next, so that a
// move which has got it never waits for another move that's waiting too.
pub fn Layout.plan(self, move: Move) -> List<Write> {
  number = move.after.number
  home = @shard_of(move.after.supplier)
  index = @index_of(number)
  take_number = Write { place: index, number, before: none, after: Entry.pointer(home) }
  add_row = Write { place: home, number, before: none, after: Entry.row(move.after) }
  original = move.before else return [take_number, add_row]

  old_home = @shard_of(original.supplier)
  remove_row = Write {
    place: old_home,
    number: original.number,
    before: Entry.row(original),
    after: none,
  }

  if original.number != number {
    free_number = Write {
      place: @index_of(original.number),
      number: original.number,
      before: Entry.pointer(old_home),
      after: none,
    }

    [remove_row, take_number, free_number, add_row]
  } else if old_home != home {
    [remove_row, Write { ..take_number, before: Entry.pointer(old_home) }, add_row]
  } else {
    [Write { ..add_row, before: Entry.row(original) }]
  }
}
