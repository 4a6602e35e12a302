// Random steps and faults, for the tests of other modules.
import random
import ./groups { Group, Line }
import ./parts { Part }
import ./requests { Change, Request }
import ./scripts { merger_desk }
import ./simulations { Faults }
import ./steps { Step }

// With so few names, requests often race. Acme and Elgin share one of three shards.
pub const desk_names: List<Text> = ["ann", "bob", "cy", merger_desk]
const numbers: List<Text> = ["B-1", "B-2", "B-3", "B-4"]

// A new supplier takes the place of each one that's merged, so that parts can go on moving.
pub data Suppliers {
  open: List<Text> = ["acme", "bolton", "crane", "elgin"],
  last_merged: Text? = none,
}

pub fn Suppliers.names(self) -> List<Text> {
  if @last_merged is some(name) { @open + [name] } else { @open }
}

fn Suppliers.merge(edit self, from: Str, into: Str) -> Request {
  if @open.find(from) is some(at) { @open[at] = "new-{from}" }
  @last_merged = from
  :merge(from, into)
}

pub fn pick(edit rng: random.Rng, names: [Text]) -> Text { names[rng.below(names.size)] }

pub fn random_step(edit rng: random.Rng, edit suppliers: Suppliers, description: Str) -> Step {
  buyer = pick(edit rng, desk_names[..3])
  number = pick(edit rng, numbers)
  new_number = pick(edit rng, numbers)
  supplier = pick(edit rng, suppliers.names())
  match rng.below(20) {
    // The last number is never added, so there's usually a free one to race for.
    0..=2 =>
      :submit(buyer, :add(Part { number: pick(edit rng, numbers[..3]), supplier, description }))
    3..=6 => :submit(buyer, :look_up(number))
    7..=8 => :submit(buyer, :change(number, Change { supplier }))
    9..=11 => :submit(buyer, :change(number, Change { number: new_number }))
    12..=13 => :submit(buyer, :change(number, Change { number: new_number, supplier, description }))
    14 => :submit(buyer, :change(number, Change { description }))
    15..=16 => {
      into = pick(edit rng, suppliers.names().filter(other => other != supplier))
      :submit(merger_desk, suppliers.merge(supplier, into))
    }
    17 => :crash(:desk(pick(edit rng, desk_names)), rng.between(1, 60))
    else => :advance(rng.between(1, 60))
  }
}

// Up to four lines, which take their old numbers from one shuffle and their new ones from another.
pub fn random_group(edit rng: random.Rng, suppliers: Suppliers, description: Str) -> Step {
  var old_numbers = copy numbers, new_numbers = copy numbers, lines = List<Line>()
  rng.shuffle(edit old_numbers)
  rng.shuffle(edit new_numbers)
  size = rng.between(1, 4)
  if rng.below(2) == 0 {
    new_numbers = copy old_numbers[..size]
    rng.shuffle(edit new_numbers)
  }

  for at in 0..size {
    (old_number, number) = (old_numbers[at], new_numbers[at])
    supplier = pick(edit rng, suppliers.names())
    lines.push(match rng.below(6) {
      0 => :add(Part { number, supplier, description })
      1..=2 => :change(old_number, Change { number })
      3 if number == old_number => :change(old_number, Change { supplier })
      else => :change(old_number, Change { number, supplier, description })
    })
  }

  :submit(pick(edit rng, desk_names[..3]), :group(Group(lines)))
}

pub table Weather | faults: Faults {
  calm            | Faults {}
  reordering      | Faults { max_delay: 9 }
  echoing         | Faults { repeats: 80, max_delay: 2 }
  lossy           | Faults { loss: 40, crashes: 40 }
  stormy          | Faults { loss: 25, repeats: 25, max_delay: 4, crashes: 40 }
}
