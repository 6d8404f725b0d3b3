import ./farm_file
import ./model { Kind, draw_farm }

test "a narrow sweep is safe, and says that it's exhaustive only if it found the longest route" {
  model = draw_farm(each(0..200), each(Kind.all))
  pasture = Pasture(farm_file.parse(model.file()))
  longest = model.longest([])
  var tolls = Tolls(pasture)
  for width in 1..=3 {
    found = run(pasture, Reserves(pasture, pasture.days()), edit tolls, width)
    for day, at in found.route { expect model.allows(found.route[..day], at) }
    if found.is_exhaustive { expect found.route.size == longest }
    if found.setback is some(setback) { tolls.raise(setback.eaten_out, setback.day) }
  }
}
