cache held 30
backup held 5
2 groups saved 5
