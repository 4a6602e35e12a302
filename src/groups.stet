// A group is several adds and edits that are made as one.
import ./parts { Move, Part, are_apart }
import ./requests { Change, Request }

pub type Line = add(Part) | change(number: Text, Change)

// The same add or edit, on its own.
pub fn Line.request(self) -> Request {
  match self {
    :add(part) => :add(part)
    :change(number, change) => :change(number, change)
  }
}

// The number that an edit's part has before the group.
pub fn Line.old_number(self) -> Str? {
  if self is :change(number, _) { number } else { none }
}

// The number that the line's part has after the group.
pub fn Line.new_number(self) -> Str {
  match self {
    :add(part) => part.number
    :change(number, change) => if change.number is some(wanted) { wanted } else { number }
  }
}

// Why two lines can't be in one group.
pub type Clash = same_part | same_number

pub fn Line.clash_with(self, other: Line) -> Clash? {
  if @old_number() is some(number) and other.old_number() == number { return :same_part }
  if @new_number() == other.new_number() { :same_number } else { none }
}

pub fn is_group(lines: [Line]) -> Bool {
  lines.size > 0 and every i, line in lines {
    every j, other in lines { i == j or line.clash_with(other) is none }
  }
}

pub type Group {
  pub readonly lines: List<Line>,
  // What a desk looks up before it marks anything: the edited parts, and then the numbers that have
  // to be free. Each kind is in the lines' order, which is how the reasons to refuse are ranked.
  pub readonly numbers: List<Text>,
}
  claim is_group(@lines)

pub fn Group.new(take lines: List<Line>) -> Group {
  require is_group(lines)

  var numbers = List<Text>()
  for line in lines {
    if line.old_number() is some(number) { numbers.push(number) }
  }

  for line in lines { numbers.push_unique(line.new_number()) }
  Group { lines, numbers }
}

pub fn Group.edits(self, number: Str) -> Bool { @lines.any(line => line.old_number() == number) }

// Whether these are the moves that the lines ask for, in their order.
pub spec fn Group.calls_for(self, moves: [Move]) -> Bool {
  moves.size == @lines.size and every at, line in @lines { line.request().calls_for(moves[at]) }
}

// `found` has to include each part that the group edits.
pub fn Group.moves(self, found: [Part]) -> List<Move> {
  claim @calls_for(result), are_apart(result)

  @lines.map(line => match line {
    :add(part) => Move { before: none, after: part }
    :change(number, change) => {
      before =
        found.first_where(part => part.number == number) else panic("a part wasn't looked up")
      Move { before, after: change.apply(before) }
    }
  })
}
