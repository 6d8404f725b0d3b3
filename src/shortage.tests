import ./farm_file

const ready = "cover 2\nwater yes"
const dry = "cover 2\nwater no"
const bare = "cover 1\nwater yes"
const dry_and_bare = "cover 1\nwater no"

// The herd is in Here, which has a gate to Near and none to Far.
fn on_first_day(here: Str, near: Str, far: Str) -> Shortage? {
  find(Plan(farm_file.parse("""
    period 2027-03-01 to 2027-03-01
    appetite 1
    start Here
    gate Here, Near
    every paddock
      area 1
      residual 1
      growth 0
    paddock Far
      {far}
    paddock Here
      {here}
    paddock Near
      {near}
    """)))
}

test "nothing has run out while the herd can stay or move" {
  expect on_first_day(ready, dry_and_bare, each(ready, dry, bare)) is none
  expect on_first_day(dry_and_bare, ready, each(ready, dry, bare)) is none
}

test "grass has run out when no paddock can spare a feed" {
  expect on_first_day(each(bare, dry_and_bare), bare, each(bare, dry_and_bare)) == :grass
}

test "water has run out when the only grass is in dry paddocks" {
  expect on_first_day(dry, bare, bare) == :water
  expect on_first_day(bare, dry, dry) == :water
  expect on_first_day(bare, bare, dry) == :water
}

test "access has run out when a paddock with grass and water is out of reach" {
  expect on_first_day(each(bare, dry), each(bare, dry), ready) == :access
}
