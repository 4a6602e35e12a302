// Reads a script, which has one step on each line. README.md describes the language.
import unicode
import ./groups { Group, Line }
import ./mistakes { BadLine, Problem }
import ./networks { Node }
import ./parts { Layout, Part }
import ./requests { Change, Request }
import ./simulations { Ticks }
import ./steps { Step }

// One desk takes every merger in turn. Two that ran at once could pass parts back and forth
// forever.
pub const merger_desk = "mergers"

const max_group_lines = 100

const fields: List<Text> = ["supplier=", "number=", "description="]

pub data Script { desk_names: List<Text>, steps: List<Step> }

// What one line says.
type Item = step(Step) | begin(desk: Text) | end(desk: Text)

// A group whose `end` hasn't been read yet.
data Draft { desk: Text, line_number: Int, lines: List<Line> = [] }

// What the lines so far have said.
data Reader {
  layout: Layout,
  steps: List<Step> = [],
  desk_names: Set<Text> = Set(),
  closed: Set<Text> = Set(),              // The suppliers that earlier merges close.
  crashed_desks: List<(Int, Text)> = [],  // With the number of each `crash` line.
  draft: Draft? = none,
}

// A script is refused for its first line that's wrong, given those before it. The two mistakes that
// only its end can show come after all of those, in this order.
pub fn parse(input: [u8], layout: Layout) -> Script {
  var reader = Reader { layout }
  for index, line in input.split('\n').list() {
    reader.read(line, index + 1) catch problem { fail BadLine { line_number: index + 1, problem } }
  }

  reader.check_group_is_ended()
  reader.check_crashed_desks_exist()
  Script { desk_names: reader.desk_names.keys(), steps: reader.steps }
}

// A line has to be right in itself before it's asked whether it fits in a group.
fn Reader.read(edit self, line: [u8], line_number: Int) {
  parsed = parse_line(line, @layout, @closed) catch problem {
    fail if @draft is none { problem } else { Problem.in_group(problem) }
  }

  item = parsed else return
  if gather(edit @draft, item, line_number) is some(step) { @push(step, line_number) }
}

fn Reader.push(edit self, take step: Step, line_number: Int) {
  if step is :submit(desk, _) { @desk_names.add(desk) }
  if step is :submit(_, :merge(from, _)) { @closed.add(from) }
  if step is :crash(:desk(name), _) { @crashed_desks.push((line_number, name)) }
  @steps.push(step)
}

fn Reader.check_group_is_ended(self) {
  if @draft is some(open) {
    fail BadLine { line_number: open.line_number, problem: :no_end }
  }
}

// A desk may crash before its first request, so this waits until all of them are known.
fn Reader.check_crashed_desks_exist(self) {
  for (line_number, name) in @crashed_desks {
    if not @desk_names.has(name) { fail BadLine { line_number, problem: :unknown_node } }
  }
}

// Returns the step that this line completes, if any.
fn gather(edit draft: Draft?, take item: Item, line_number: Int) -> Step? {
  edit open = draft else {
    match item {
      :step(step) => return step
      :begin(desk) => draft = Draft { desk, line_number }
      :end(_) => fail Problem.no_begin
    }

    return none
  }

  match item {
    :step(:submit(desk, :add(part))) if desk == open.desk => open.push(:add(part))
    :step(:submit(desk, :change(number, change))) if desk == open.desk =>
      open.push(:change(number, change))
    :end(desk) if desk == open.desk => {
      if open.lines.is_empty() { fail Problem.bad_group_size }
      group = Group(open.lines)
      draft = none
      return Step.submit(desk, :group(group))
    }
    else => fail Problem.not_for_group
  }

  none
}

fn Draft.push(edit self, take line: Line) {
  if @lines.size == max_group_lines { fail Problem.bad_group_size }
  for earlier in @lines {
    match line.clash_with(earlier) {
      some(:same_part) => fail Problem.same_part
      some(:same_number) => fail Problem.same_number
      none => {}
    }
  }

  @lines.push(line)
}

// Returns none for a blank line or a comment.
fn parse_line(line: [u8], layout: Layout, closed: Set<Text>) -> Item? {
  // Scripts may be joined, so any line can begin with a file's byte-order mark.
  decoded = line.utf8_lossy()
  text = decoded.trim_prefix("\u{feff}").trim()
  is_utf8 = line.utf8() is not none
  if is_utf8 and (text.is_empty() or text.starts_with("#")) { return none }

  is_text = is_utf8 and text.chars.all(c => c == '\t' or not c.is_unsafe_to_print())
  words = text.split_in(ascii_set(" \t")).filter(word => not word.is_empty())
  if not is_text { fail problem_of_non_text(words, layout, closed) }
  parse_item(words, layout, closed)
}

// Decides which mistake wins in a line that isn't UTF-8, or has a control character. If the first
// one in its words is a bad number or name, that does, since it says where to look. No other does.
fn problem_of_non_text(words: [Str], layout: Layout, closed: Set<Text>) -> Problem {
  _ = parse_item(words, layout, closed) catch problem {
    if problem is :bad_number | :bad_name(_) { return problem }
  }

  :not_text
}

fn parse_item(words: [Str], layout: Layout, closed: Set<Text>) -> Item {
  match words {
    [buyer, "begin"] if buyer.ends_with(":") => :begin(parse_buyer(buyer))
    [buyer, "end"] if buyer.ends_with(":") => :end(parse_buyer(buyer))
    else => :step(parse_step(words, layout, closed))
  }
}

fn parse_step(words: [Str], layout: Layout, closed: Set<Text>) -> Step {
  match words {
    ["wait"] => Step.settle
    ["wait", ticks] => Step.advance(parse_ticks(ticks))
    ["wait", ..] => fail Problem.bad_ticks
    ["crash", node, ticks] => Step.crash(parse_node(node, layout), parse_ticks(ticks))
    ["crash", ..] => fail Problem.bad_crash
    ["merge", ..] => Step.submit(merger_desk, parse_merge(words[1..], closed))
    else => Step.submit(parse_buyer(words[0]), parse_request(words[1..]))
  }
}

fn parse_merge(words: [Str], closed: Set<Text>) -> Request {
  [from, into] = words.map(word => parse_supplier(word)) else fail Problem.bad_merge
  if closed.has(from) or closed.has(into) { fail Problem.closed_supplier }
  if from == into { fail Problem.bad_merge }
  :merge(from, into)
}

fn parse_ticks(word: Str) -> Ticks {
  ticks = word.to_int() else fail Problem.bad_ticks
  Ticks.of(ticks) else fail Problem.bad_ticks
}

fn parse_node(word: Str, layout: Layout) -> Node {
  name = parse_name(word)
  places = layout.places()
  if places.first_where(place => place.name() == name) is some(place) { return :store(place) }
  :desk(name)
}

// Every supplier and buyer is read by this, so that none has two spellings.
fn parse_name(word: Str) -> Text {
  for character in word.chars {
    if character.is_space() or unicode.is_default_ignorable(character) {
      fail Problem.bad_name(character)
    }
  }

  unicode.nfc(word)
}

fn parse_buyer(word: Str) -> Text {
  // A stray character may hide the colon, so it's looked for first.
  label = parse_name(word)
  name = label.strip_suffix(":") else fail Problem.unknown_step
  if name.is_empty()
      or name == merger_desk
      or name.starts_with("shard-")
      or name.starts_with("index-") {
    fail Problem.bad_buyer
  }

  name
}

spec fn is_visible_ascii(number: Text) -> Bool {
  every byte in number.bytes { '!' <= byte <= '~' }
}

spec fn has_visible_numbers(request: Request) -> Bool {
  match request {
    :look_up(number) => is_visible_ascii(number)
    :add(part) => is_visible_ascii(part.number)
    :change(number, change) => is_visible_ascii(number)
      and if change.number is some(wanted) { is_visible_ascii(wanted) }
    :list(_) | :merge(_, _) => true
    :group(_) => false  // A group is read a line at a time.
  }
}

fn parse_request(words: [Str]) -> Request {
  // No number can pass for another by way of an invisible or foreign character.
  claim if succeeds { has_visible_numbers(result) }

  // This comes first, since a no-break space after the number makes the line seem a word short.
  if words is ["lookup" | "add" | "edit", number, ..] { check_number(number) }

  match words {
    ["lookup", number] => :look_up(number)
    ["lookup", ..] => fail Problem.bad_lookup
    ["list", supplier] => :list(parse_supplier(supplier))
    ["list", ..] => fail Problem.bad_list
    ["add", number, supplier, ..] => :add(Part {
      number,
      supplier: parse_supplier(supplier),
      description: parse_description(words[3..].join(" ")),
    })
    ["add", ..] => fail Problem.bad_add
    ["edit", number, _, ..] => :change(number, parse_change(words[2..]))
    ["edit", ..] => fail Problem.bad_edit
    else => fail Problem.unknown_request
  }
}

fn check_number(word: Str) {
  check_not_field(word)
  if not word.bytes.all(byte => byte is '!'..='~') { fail Problem.bad_number }
}

fn parse_supplier(word: Str) -> Text {
  check_not_field(word)
  parse_name(word)
}

// A no-break space is kept, but what follows it looks like any other word, and so is checked.
fn parse_description(text: Str) -> Text {
  for word in unicode.words(text) { check_not_field(word) }
  text
}

fn check_not_field(word: Str) {
  if fields.any(field => word.starts_with(field)) { fail Problem.misplaced_field }
}

// A description takes the rest of the line.
fn parse_change(words: [Str]) -> Change {
  var change = Change {}
  for at, word in words {
    (field, some(value)) = word.cut('=') else fail Problem.bad_edit
    match field {
      "supplier" if change.supplier is none and not value.is_empty() =>
        change.supplier = parse_supplier(value)
      "number" if change.number is none and not value.is_empty() => {
        check_number(value)
        change.number = value
      }
      "description" => {
        change.description =
          parse_description(words[at..].join(" ").trim_prefix("description=").trim())
        break
      }
      else => fail Problem.bad_edit
    }
  }

  change
}
