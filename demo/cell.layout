limit 600000  # g*mm, which is about 5.9 N*m under gravity

tool twin
  component plate      600 at    0  0  10
  component camera     250 at    0 60  40
  component left-cup    80 at -120  0 100
  component right-cup   80 at  120  0 100
  pocket left
  pocket right

tool single
  component plate 600 at 0 0  10
  component cup   150 at 0 0 100
  pocket middle
