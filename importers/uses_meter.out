30
