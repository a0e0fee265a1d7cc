// The birthdays that need a card. Each was chosen for a season when the planets can help.
import json { Json }
import ./envelope { Day }
import ./planets { Sky }

// Cards can be thrown for this many days, from the day that an errand opens.
pub const season_days = 120

pub table Errand | friend: Str | opens: Day | birthday: Day {
  despina        | "Despina"   | 67         | 987
  galatea        | "Galatea"   | 2065       | 3005
  proteus        | "Proteus"   | 3564       | 4644
  larissa        | "Larissa"   | 5562       | 6362
  thalassa       | "Thalassa"  | 9059       | 10519
}

pub Errand is Json

// No card is still flying once this day is over.
pub fn Errand.last_day(self) -> Day { @birthday + envelope.days_of_grace }

// How far along the bar a date is, from 0.0 on the errand's first day to 1.0 on its last.
pub fn Errand.share_by(self, day: F64) -> F64 { (day - F64(@opens)) / F64(@last_day() - @opens) }

// The nearest whole day to a place on the bar, or the end that the place is beyond.
pub fn Errand.day_at(self, share: F64) -> Int {
  days = @last_day() - @opens
  @opens + (share * F64(days)).round().to_int_clamped(0, days)
}

// After the last errand comes the first.
pub fn Errand.next(self) -> Errand { Errand.all[(Int(self) + 1) % Errand.all.size] }

// The sky on each day from the errand's first to its last.
pub fn Errand.skies(self) -> List<Sky> {
  claim result.size == @last_day() - @opens + 1
  claim every k, sky in result { identical(sky, Sky.on(@opens + k)) }

  List.filled_by(@last_day() - @opens + 1, k => Sky.on(@opens + k))
}
