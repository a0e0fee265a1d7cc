// What has happened to a card: its fate and its postmarks. Other modules can only change an
// Envelope by telling it what the card met on a day, so the rules here hold whatever they do.
import json { Json }
import ./planets { Planet }

// The last postmark that fits covers the address, and the card is lost. So none is ever left out.
pub const postmark_spaces = 8

// A card that's still flying this long after the birthday is given up for lost.
pub const days_of_grace = 120

// Days are counted from 1 January 2027.
pub type Day = i32 where 0 <= it <= 1_000_000

pub type Fate = flying | delivered | crashed | lost
pub data Postmark { planet: Planet, day: Day }
pub Postmark is Json

// What a card met during one day.
pub type Encounter = nothing | passed(Planet) | struck(Planet) | struck_sun | left_system

pub fn Encounter.planet(self) -> Planet? {
  match self {
    :passed(planet) | :struck(planet) => planet
    else => none
  }
}

// `beside` is the planet that the card was close to on its latest day, if there was one.
pub type Envelope {
  pub readonly fate: Fate,
  pub readonly beside: Planet?,
  spaces: [Postmark; postmark_spaces],
  used: i32,
} where 1 <= used <= postmark_spaces and (fate != :flying or used < postmark_spaces)

// Every card is first postmarked on Earth, where it's thrown.
pub fn Envelope.posted_on(day: Day) -> Envelope {
  claim result.fate == :flying and result.beside == some(Planet.earth)
  claim result.postmarks() == [Postmark { planet: :earth, day }]

  spaces = [Postmark { planet: :earth, day }; postmark_spaces]
  Envelope { fate: :flying, beside: Planet.earth, spaces, used: 1 }
}

pub fn Envelope.postmarks(self) -> [Postmark] { @spaces[..@used] }

pub fn Envelope.latest_postmark(self) -> Postmark { @spaces[@used - 1] }

pub fn Envelope.record(edit self, encounter: Encounter, day: Day, birthday: Day) {
  spec was_flying = old @fate == :flying

  // A card that has been delivered, has crashed or is lost stays just as it was.
  claim if not was_flying { identical(self, old self) }

  // Coming close to a planet adds its postmark after the others, and nothing else changes them.
  claim if was_flying { @beside == encounter.planet() }
  claim match encounter {
    :passed(planet) | :struck(planet) if was_flying and old @beside != planet =>
      @postmarks() == old @postmarks() + [Postmark { planet, day }]
    else => @postmarks() == old @postmarks()
  }

  // The friend gets every card that reaches Neptune on the birthday, and no other.
  spec is_caught = encounter == :struck(:neptune) and day == birthday
  spec has_struck = encounter is :struck(_) | :struck_sun
  spec is_hopeless = encounter == :left_system or day >= birthday + days_of_grace
  claim if was_flying { (@fate == :delivered) == is_caught }
  claim if was_flying { (@fate == :crashed) == (has_struck and not is_caught) }
  claim if was_flying {
    (@fate == :lost) == (not has_struck and (is_hopeless or @postmarks().size == postmark_spaces))
  }

  // Whatever happens, no postmark is rubbed out, and no card is waited for forever.
  claim every k, mark in old @postmarks() { @postmarks().get(k) == mark }
  claim if day >= birthday + days_of_grace { @fate != :flying }

  if @fate != :flying { return }
  var spaces = @spaces, used = @used
  if encounter.planet() is some(planet) and @beside != planet {
    spaces[used] = Postmark { planet, day }
    used += 1
  }

  is_given_up = day >= birthday + days_of_grace or used == postmark_spaces
  fate: Fate = match encounter {
    :struck(:neptune) if day == birthday => :delivered
    :struck(_) | :struck_sun => :crashed
    :left_system => :lost
    :nothing | :passed(_) => if is_given_up { :lost } else { :flying }
  }

  self = Envelope { fate, beside: encounter.planet(), spaces, used }
}
