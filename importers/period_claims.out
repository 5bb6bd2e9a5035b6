cache held 20
backup held 15
cache held 30
web's part was 20
jobs's part was 15
2 groups saved 10
refused: the first statement ends at step 3, but the second starts at step 0
