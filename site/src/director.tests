import ./errand { Errand }

test "the camera keeps most of the batch in view, and has Neptune on the birthday" {
  errand = each(Errand.all)
  director = Director.new(Throw.first(errand, 10_000))
  for day in errand.opens..errand.birthday - 130 by 20 {
    shot = director.shot(F64(day))
    seen = director.scouts.count(it => (it.position(F64(day)) - shot.center).length() < shot.radius)
    expect seen > scout_count * 3 / 4
  }

  birthday = F64(errand.birthday)
  shot = director.shot(birthday)
  expect (Planet.neptune.position(birthday) - shot.center).length() < shot.radius / 2
  expect 0 < director.pace(birthday) < director.pace(birthday - 100.0) / 2
}
