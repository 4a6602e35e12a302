     6  ann      add B-100: done, B-100 (acme, shard-3)
     6  bob      add W-300: done, W-300 (crane, shard-1)
    12  ann      add N-200: done, N-200 (acme, shard-3)
    26  ann      edit N-200: done, N-200 (acme, shard-3) -> X-900 (acme, shard-3)
    29  bob      edit W-300: refused, X-900 is taken
    30  shard-1  cleanup: cleared the marker on W-300 from bob's move 2
    37  ann      crashed
    37  ann      abandoned move 4 of B-100: lost in the crash
    39  bob      lookup B-100: wait
    57  ann      restarted
    59  shard-3  cleanup: cleared the marker on B-100 from ann's move 4
    59  index-2  cleanup: cleared the marker on B-100 from ann's move 4
    64  bob      lookup B-100: found B-100 (acme, shard-3), "hex bolt"
    70  ann      edit B-100: done, B-100 (acme, shard-3) -> B-100 (bolton, shard-2)

NUMBER  SUPPLIER  SHARD    DESCRIPTION
B-100   bolton    shard-2  hex bolt
W-300   crane     shard-1  washer
X-900   acme      shard-3  lock nut

ticks: 72, crashes: 1
messages delivered: 178, lost: 13, repeated: 0
requests: 7, lookups told to wait: 1, collisions refused: 1
moves abandoned: 1, markers cleared: 3, markers left: 0
live parts: 3
