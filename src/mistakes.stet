// The mistakes that a script can have, and how they're worded. scripts.stet finds them.

pub data BadLine { line_number: Int, problem: Problem }

pub fn BadLine.message(self) -> LogLine { "line {@line_number}: {@problem.message()}" }

pub type Problem =
  | not_text
  | unknown_step
  | bad_buyer
  | bad_name(Char)  // The character that's to blame.
  | unknown_request
  | bad_lookup
  | bad_list
  | bad_add
  | bad_edit
  | bad_number
  | misplaced_field
  | bad_merge
  | closed_supplier
  | bad_crash
  | unknown_node
  | bad_ticks
  | not_for_group
  | no_begin
  | no_end
  | bad_group_size
  | same_part
  | same_number
  | in_group(Problem)  // A line that would be wrong anywhere is between a `begin` and its `end`.

pub fn Problem.message(self) -> LogLine {
  match self {
    :not_text => "the line isn't UTF-8, or has a control character"
    :unknown_step => "expected BUYER: REQUEST, merge, crash or wait"
    :bad_buyer => "a buyer's name can't be empty, or be that of another kind of node"
    :bad_name(character) => {
      code = Int(character).hex(4).upper_ascii()
      "a name can't hold white space or an invisible character: U+{code}"
    }
    :unknown_request => "expected lookup, list, add, edit, begin or end after the buyer's name"
    :bad_lookup => "expected lookup NUMBER"
    :bad_list => "expected list SUPPLIER"
    :bad_add => "expected add NUMBER SUPPLIER [DESCRIPTION]"
    :bad_edit => "expected edit NUMBER and some of supplier=NAME number=NUMBER description=TEXT"
    :bad_number => "a part number may hold only the ASCII characters from ! to ~"
    :misplaced_field =>
      "a field belongs in an edit, ahead of the description and not in another field"
    :bad_merge => "expected merge FROM INTO, with two different suppliers"
    :closed_supplier => "an earlier merge has closed one of these suppliers"
    :bad_crash => "expected crash NODE TICKS"
    :unknown_node => "there's no such node"
    :bad_ticks => "expected a number of ticks from 1 to 1000000"
    :not_for_group => "a group may hold only its own buyer's adds and edits"
    :no_begin => "this end has no begin, so there's no group to end"
    :no_end => "this group has no end"
    :bad_group_size => "a group holds from 1 to 100 adds and edits"
    :same_part => "an earlier line of this group edits the same number"
    :same_number => "an earlier line of this group leaves its part with the same number"
    :in_group(problem) => "in a group: {problem.message()}"
  }
}
