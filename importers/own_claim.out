10
