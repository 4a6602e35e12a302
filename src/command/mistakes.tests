// Scripts that the command refuses.
import server/scenarios
import ../main { check_refused }

test "a list takes one word, can't be in a group, and is named among the requests" with scenarios {
  (script, message) = each(
    ("ann: list acme\nann: list acme bolton\n", "line 2: expected list SUPPLIER"),
    (
      "ann: begin\nann: add B-100 acme hex bolt\nann: list acme\nann: end\n",
      "line 3: a group may hold only its own buyer's adds and edits",
    ),
    (
      "ann: show acme\n",
      "line 1: expected lookup, list, add, edit, begin or end after the buyer's name",
    ),
  )
  check_refused(script, message)
}

test "a misplaced field is a mistake in the script" with scenarios {
  line = each(
    "edit B-1 description=M8 bolt supplier=bolton",
    "add B-2 supplier=acme description=nut",
    "add B-2 supplier=acme nut",
  )
  check_refused(
    "ann: add B-1 acme\nann: {line}\n",
    "line 2: a field belongs in an edit, ahead of the description and not in another field",
  )
}

test "a number that only looks like another is a mistake in the script" with scenarios {
  line = each("add B-1\u{200b} acme", "add B-1\u{a0} acme", "edit B-1 number=B\u{2011}2")
  check_refused(
    "ann: add B-1 acme\nann: {line}\n",
    "line 2: a part number may hold only the ASCII characters from ! to ~",
  )
}

test "a name with an invisible character is a mistake, which gives its code" with scenarios {
  (script, line, code) = each(
    ("ann: add B-1 acme\u{a0} bolt\nwait\nmerge acme bolton\n", 1, "U+00A0"),
    ("ann: add B-1 acme\n\u{200b}ann: edit B-1 number=B-2\n", 2, "U+200B"),
  )
  check_refused(
    script,
    "line {line}: a name can't hold white space or an invisible character: {code}",
  )
}

test "a control character comes after a bad name, and before other mistakes" with scenarios {
  (script, message) = each(
    (
      "ann: begin\nann: add B-1 acme\u{200e} bolt\u{1b}\nann: end\n",
      "line 2: in a group: a name can't hold white space or an invisible character: U+200E",
    ),
    (
      "ann: add B-1 acme\nann: edit B-1 color=red\u{1b}\n",
      "line 2: the line isn't UTF-8, or has a control character",
    ),
  )
  check_refused(script, message)
}

test "a merge that names a closed supplier is a mistake in the script" with scenarios {
  (script, line) = each(
    ("ann: add B-1 acme\nmerge acme bolton\nwait\nmerge crane acme\n", 4),
    ("merge acme bolton\nmerge acme crane\n", 2),
  )
  check_refused(script, "line {line}: an earlier merge has closed one of these suppliers")
}

test "a mistake in a group gives its line, and says that it's in a group" with scenarios {
  (lines, message) = each(
    (
      "ann: edit B-1 number=B-2\nann: edit B-2 supplier=bolton",
      "an earlier line of this group leaves its part with the same number",
    ),
    (
      "ann: add B-1 acme\nbob: add B-2 acme",
      "a group may hold only its own buyer's adds and edits",
    ),
    ("ann: add B-1 acme\nann: add B-2", "in a group: expected add NUMBER SUPPLIER [DESCRIPTION]"),
  )
  check_refused("ann: begin\n{lines}\nann: end\n", "line 3: {message}")
}

test "a group with no end is reported ahead of an earlier crash of no desk" with scenarios {
  check_refused(
    "crash bob 5\nann: begin\nann: add B-1 acme\n# ann: end\n",
    "line 2: this group has no end",
  )
}

test "a crash of a buyer who has no request is a mistake in the script" with scenarios {
  check_refused("ann: add B-1 acme\ncrash bob 5\n", "line 2: there's no such node")
}

test "the mergers' desk can't crash in a script with no merger" with scenarios {
  check_refused("ann: add B-1 acme\ncrash mergers 5\nwait\n", "line 2: there's no such node")
}
