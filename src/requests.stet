// What a buyer can ask for, and how it can end.
import ./parts { Move, Part }

// The fields that an edit sets. It leaves the others as they are.
pub data Change { number: Text? = none, supplier: Text? = none, description: Text? = none }

pub fn Change.apply(self, part: Part) -> Part {
  Part {
    number: @number else part.number,
    supplier: @supplier else part.supplier,
    description: @description else part.description,
  }
}

pub type Request =
  | look_up(number: Text)
  | add(Part)
  | change(number: Text, Change)
  | merge(from: Text, into: Text)

pub type Outcome =
  | found(Part)
  | missing
  | done(Move)
  | collision(number: Text)
  | merged(part_count: Int)
