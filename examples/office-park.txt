# Two beds at the office park. Points are in meters, as x,y.
overlap 10%
spares 5%

plant Hibiscus
  spread 1.2m
  height 1.8m
  tray 1

plant Bird of paradise
  spread 90cm
  height 1.2m
  tray 4

plant Agapanthus
  spread 55cm
  height 80cm
  tray 6

plant Daylily
  spread 50cm
  height 70cm
  tray 6

plant Lavender
  spread 45cm
  height 50cm
  tray 12

plant Gazania
  spread 30cm
  height 20cm
  tray 24

bed Main gate
  outline 0,0 12,0 13.5,1.5 14,4 12.5,6.5 9.5,7
  outline 7,5.8 4,6.2 1.5,5.5 0,3.5
  view 0,0 12,0 13.5,1.5
  pegs 2,-2 11,-2
  path 90cm 7.5,0 7.8,2.5 7,5.8
  sprinkler 20cm 3.5,2.5 10.5,3
  sightline 60cm 0,0 4.5,0 0,3.5
  mix 20% Hibiscus
  mix 15% Bird of paradise
  mix 17% Agapanthus
  mix 15% Daylily
  mix 15% Lavender
  mix 18% Gazania

bed Reception
  outline 0,0 7,0 7,2.4 2.6,2.4 2.6,5.5 0,5.5
  view 7,2.4 2.6,2.4 2.6,5.5
  pegs 7,2.4 2.6,5.5
  sprinkler 15cm 1.3,1.2
  mix 35% Agapanthus
  mix 35% Lavender
  mix 30% Gazania
