# The holes were dug for cannas, but the nursery has only dahlias.
plant Gazania
  spread 40cm
  height 20cm
  tray 6

plant Canna
  spread 60cm
  height 1.5m
  tray 6
  substitute Dahlia

plant Dahlia
  spread 55cm
  height 1.2m
  tray 5

bed Island
  outline 0,0 6,0 6,6 0,6
  view 0,0 6,0 6,6 0,6 0,0
  pegs 0,-2 6,-2
  mix 80% Gazania
  mix 20% Canna
