// What a buyer can ask for, and how it can end.
import ./groups { Group }
import ./parts { Move, Part }

// The fields that an edit sets. It leaves the others as they are.
pub data Change { number: Text? = none, supplier: Text? = none, description: Text? = none }

pub fn Change.apply(self, part: Part) -> Part {
  Part {
    number: @number else part.number,
    supplier: @supplier else part.supplier,
    description: @description else part.description,
  }
}

pub type Request =
  | look_up(number: Text)
  | list(supplier: Text)
  | add(Part)
  | change(number: Text, Change)
  | merge(from: Text, into: Text)
  | group(Group)

// Only such a request tells its buyer to wait when it's held up.
pub fn Request.only_reads(self) -> Bool { self is :look_up(_) | :list(_) }

// Whether the request asks for this move alone. It doesn't use `Change.apply`, which it checks.
pub spec fn Request.calls_for(self, move: Move) -> Bool {
  after = move.after
  match self {
    :look_up(_) | :list(_) | :group(_) => false
    :add(part) => move.before is none and after == part
    :change(number, change) => move.before is some(before)
      and before.number == number
      and is_set(before.number, change.number, after.number)
      and is_set(before.supplier, change.supplier, after.supplier)
      and is_set(before.description, change.description, after.description)
    :merge(from, into) => move.before is some(before)
      and before.supplier == from
      and after == Part { ..before, supplier: into }
  }
}

// Whether these are all the moves of one commit that the request asks for.
pub spec fn Request.calls_for_all(self, moves: [Move]) -> Bool {
  if self is :group(group) { group.calls_for(moves) } else { moves is [move] and @calls_for(move) }
}

spec fn is_set(before: Text, wanted: Text?, after: Text) -> Bool {
  wanted == after or (wanted is none and after == before)
}

pub type Outcome =
  | found(Part)
  | missing
  | listed(List<Part>)  // By number.
  | done(Move)
  | collision(number: Text)
  | closed(supplier: Text)
  | merged(part_count: Int)
  | group_done(List<Move>)      // One for each line, in order.
  | part_missing(number: Text)  // A group edits this number.
