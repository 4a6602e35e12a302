// What crashes and the network do to a lookup, a move or a wait, through the command.
import server/scenarios { run_command }
import ../main { check_output, with_tool }

test "a lookup says to wait while its part's shard is down" with scenarios {
  script = "ann: add B-1 acme\nwait\ncrash shard-3 500\nbob: lookup B-1\n"
  totals = """
    ticks: 509, crashes: 1
    messages delivered: 357, lost: 166, repeated: 0
    requests: 2, lookups told to wait: 1, collisions refused: 0
    moves abandoned: 0, markers cleared: 0, markers left: 0
    live parts: 1

    """
  check_output("-q", script, totals)
}

test "a lookup says to wait while its index node is down" with scenarios {
  script = "crash index-1 40\nbob: lookup B-1\n"
  totals = """
    ticks: 41, crashes: 1
    messages delivered: 2, lost: 13, repeated: 0
    requests: 1, lookups told to wait: 1, collisions refused: 0
    moves abandoned: 0, markers cleared: 0, markers left: 0
    live parts: 0

    """
  check_output("-q --indexes 1", script, totals)
}

test "a slow network alone doesn't make a lookup say to wait" with scenarios {
  script = "ann: add B-1 acme\nwait\nbob: lookup B-1\n"
  output = """
       153  ann      add B-1: done, B-1 (acme, shard-3)
       295  bob      lookup B-1: found B-1 (acme, shard-3), ""

    NUMBER  SUPPLIER  SHARD    DESCRIPTION
    B-1     acme      shard-3

    ticks: 295, crashes: 0
    messages delivered: 18, lost: 0, repeated: 0
    requests: 2, lookups told to wait: 0, collisions refused: 0
    moves abandoned: 0, markers cleared: 0, markers left: 0
    live parts: 1

    """
  check_output("--delay 50 --seed 3", script, output)
}

test "a move that's lost in a crash is cleaned up, and then made" with scenarios {
  script = """
    ann: add B-1 acme hex bolt
    wait
    ann: edit B-1 supplier=bolton
    wait 7
    crash ann 20
    bob: lookup B-1
    """
  output = """
         6  ann      add B-1: done, B-1 (acme, shard-3)
        15  ann      crashed
        15  ann      abandoned move 2 of B-1: lost in the crash
        17  bob      lookup B-1: wait
        35  ann      restarted
        38  shard-3  cleanup: cleared the marker on B-1 (ann, move 2)
        38  index-2  cleanup: cleared the marker on B-1 (ann, move 2)
        43  bob      lookup B-1: found B-1 (acme, shard-3), "hex bolt"
        49  ann      edit B-1: done, B-1 (acme, shard-3) -> B-1 (bolton, shard-2)

    NUMBER  SUPPLIER  SHARD    DESCRIPTION
    B-1     bolton    shard-2  hex bolt

    ticks: 51, crashes: 1
    messages delivered: 88, lost: 14, repeated: 0
    requests: 3, lookups told to wait: 1, collisions refused: 0
    moves abandoned: 1, markers cleared: 2, markers left: 0
    live parts: 1

    """
  check_output("", script, output)
}

test "a move is abandoned if its part has changed, and again if it's stuck" with scenarios {
  script = """
    ann: add B-1 acme bolt
    wait
    crash shard-2 30
    ann: edit B-1 description=hex bolt
    bob: edit B-1 supplier=bolton
    """
  output = """
         6  ann      add B-1: done, B-1 (acme, shard-3)
         8  shard-2  crashed
        14  ann      edit B-1: done, B-1 (acme, shard-3)
        17  bob      abandoned move 1 of B-1: the part had changed
        38  shard-2  restarted
        39  bob      abandoned move 2 of B-1: it was stuck
        40  shard-3  cleanup: cleared the marker on B-1 (bob, move 2)
        40  index-2  cleanup: cleared the marker on B-1 (bob, move 2)
        61  bob      edit B-1: done, B-1 (acme, shard-3) -> B-1 (bolton, shard-2)

    NUMBER  SUPPLIER  SHARD    DESCRIPTION
    B-1     bolton    shard-2  hex bolt

    ticks: 63, crashes: 1
    messages delivered: 98, lost: 5, repeated: 0
    requests: 3, lookups told to wait: 0, collisions refused: 0
    moves abandoned: 2, markers cleared: 2, markers left: 0
    live parts: 1

    """
  check_output("", script, output)
}

test "a move whose marker was cleared doesn't hold anyone up again" with scenarios {
  script = """
    ann: add B-1 acme
    ann: add B-2 acme
    ann: edit B-1 number=B-2
    wait
    crash ann 1000
    wait 50
    bob: list acme
    wait 100
    cy: add B-3 acme
    """
  output = """
    ann: add B-1: done, B-1 (acme, shard-3)
    ann: add B-2: done, B-2 (acme, shard-3)
    ann: edit B-1: refused, B-2 is taken
    bob: list acme: found B-1 (acme, shard-3), ""
    bob: list acme: found B-2 (acme, shard-3), ""
    bob: list acme: done, 2 parts
    cy: add B-3: done, B-3 (acme, shard-3)

    NUMBER  SUPPLIER  SHARD    DESCRIPTION
    B-1     acme      shard-3
    B-2     acme      shard-3
    B-3     acme      shard-3

    """
  check_output("--answers --repeats 20", script, output)
}

test "a long crash doesn't make a stuck move wait, or rest, for as long" with scenarios {
  set_time_limit(120s)
  script = """
    ann: add B-1 acme
    wait
    crash shard-2 1000000
    ann: edit B-1 supplier=bolton
    wait 790000
    bob: list acme
    cy: lookup B-1
    wait
    crash shard-3 600000
    ann: edit B-1 supplier=acme
    wait 605100
    cy: lookup B-1
    """
  output = """
    ann: add B-1: done, B-1 (acme, shard-3)
    ann: edit B-1: done, B-1 (acme, shard-3) -> B-1 (bolton, shard-2)
    bob: list acme: found B-1 (acme, shard-3), ""
    bob: list acme: done, 1 part
    cy: lookup B-1: found B-1 (acme, shard-3), ""
    ann: edit B-1: done, B-1 (bolton, shard-2) -> B-1 (acme, shard-3)
    cy: lookup B-1: found B-1 (acme, shard-3), ""

    NUMBER  SUPPLIER  SHARD    DESCRIPTION
    B-1     acme      shard-3

    """
  check_output("--answers", script, output)
}

test "a wait doesn't sit out the crash of a desk whose move is over" with scenarios {
  script = """
    ann: add B-1 acme
    wait 7
    crash ann 1000
    wait
    ann: add B-2 bolton
    bob: add B-2 acme
    """
  output = """
    ann: add B-1: done, B-1 (acme, shard-3)
    ann: add B-2: refused, B-2 is taken
    bob: add B-2: done, B-2 (acme, shard-3)

    NUMBER  SUPPLIER  SHARD    DESCRIPTION
    B-1     acme      shard-3
    B-2     acme      shard-3

    """
  check_output("--answers", script, output)
}

// The shard has made its write, but Ann's desk is down when it says so.
test "a run's end doesn't sit out the crash of a finished move's desk or shard" with scenarios {
  crashes = each("crash ann 1000", "crash ann 2\ncrash shard-3 1000\nwait 5")
  with_tool(() => {
    output = run_command("", input: "ann: add B-1 acme\nwait 7\n{crashes}\n").stdout
    expect output.contains("B-1     acme") and not output.contains("1007")
  })
}
