pick left  1500 at -120 0 140
pick right 3000 at  120 0 160  # too heavy for this tool
pick right 1500 at  120 0 140
release left
release-all
change single
pick middle 3000 at 0 0 160
