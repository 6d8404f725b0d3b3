# Areas are in hectares, and grass is in kilograms.
period 2027-03-01 to 2027-03-05
appetite 600
start Home
gate Home, Ridge

every paddock
  residual 1500
  growth 20
  water yes

paddock Home
  area 2
  cover 2100

paddock Ridge
  area 3
  cover 2200
