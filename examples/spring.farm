# Areas are in hectares, and grass is in kilograms of dry matter.
period 2027-03-01 to 2027-03-12
appetite 1200                 # what the whole herd eats in a day
start Home

gate Home, River Flat
gate Home, Ridge
gate Ridge, Top
gate River Flat, Top

every paddock
  residual 1500               # per hectare, like cover and growth
  growth 45
  growth 30 from 2027-03-08
  water yes

paddock Home
  area 2
  cover 2700

paddock River Flat
  area 3.5
  cover 2900

paddock Ridge
  area 3
  cover 2600
  water yes
  water no from 2027-03-06    # the tank is being replaced

paddock Top
  area 4
  cover 2400
  residual 1600
  growth 25
