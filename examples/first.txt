ann: add B-1 acme hex bolt
wait
ann: edit B-1 supplier=bolton
wait 7
crash ann 20
bob: lookup B-1
