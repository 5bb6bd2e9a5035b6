cache holds 35, and its shares are 30 and 40
web holds 35, and peaked at 40 at step 4
cache holds 0, and its shares are 0 and 0
db holds 0, and peaked at 0 at step 0
