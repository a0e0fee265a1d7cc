test "each day has the stretch of the bar that's nearest to it, and the ends have all beyond them" {
  errand = each(Errand.all)
  (first, last) = (errand.opens, errand.birthday + 120)
  for day in first..=last {
    share = F64(day - first) / F64(last - first)
    expect errand.share_by(F64(day)) == share
    for off in [-0.49, 0.0, 0.49] { expect errand.day_at(share + off / F64(last - first)) == day }
  }

  for beyond in [0.001, 1.0, 1e300] {
    expect errand.day_at(-beyond) == first and errand.day_at(1.0 + beyond) == last
  }
}
