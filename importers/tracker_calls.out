refused: backup in jobs tried to release 1 more than it holds
total 60
jobs holds 60
backup holds 60
peak 80 at step 2
  backup held 50
  cache held 30
cache's share 30
jobs peaked at 60 at step 3
  backup held 60
backup's share 60
jobs alone needs 60
web alone needs 30
sharing saved 10
