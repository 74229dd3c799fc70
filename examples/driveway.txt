# A 40 m border, which is too long to set out from two pegs.
overlap 10%
spares 5%
tape 30m

plant Bird of paradise
  spread 90cm
  height 1.2m
  tray 4

plant Agapanthus
  spread 55cm
  height 80cm
  tray 6

plant Gazania
  spread 30cm
  height 20cm
  tray 24

bed Driveway
  outline 0,0 40,0 40,3 0,3
  view 0,0 40,0
  pegs 0,-3 8,-3
  pegs 8,-3 16,-3
  pegs 16,-3 24,-3
  pegs 24,-3 32,-3
  pegs 32,-3 40,-3
  path 90cm 15,0 15,3
  sprinkler 20cm 5,1.5 12,1.5 20,1.5 28,1.5 35,1.5
  sightline 60cm 0,0 4.5,0 0,3
  mix 30% Bird of paradise
  mix 35% Agapanthus
  mix 35% Gazania
