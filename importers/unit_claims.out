peak 3
  cache held 3
  web's part was 3
peak 4
  cache held 3
  backup held 1
  web's part was 3
  jobs's part was 1
