# A small border by the gate. Points are in meters, as x,y.
spares 5%

plant Agapanthus
  spread 55cm
  height 80cm
  tray 6

plant Gazania
  spread 30cm
  height 20cm
  tray 24

bed Gate
  outline 0,0 5,0 5.5,2 0,2.5
  view 0,0 5,0
  pegs 0,-2 5,-2
  mix 60% Agapanthus
  mix 40% Gazania
