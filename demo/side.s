pub blank side 4

startup set_side
  store [side], 12
