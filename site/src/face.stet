// What a card's envelope shows on a day.
import ./card { Card }
import ./entry { Entry }
import ./envelope { Day, Postmark }
import ./errand { Errand }
import ./words

pub type Face {
  pub readonly posted: Text,
  pub readonly postmarks: List<Postmark>,
  pub readonly news: Text,
}

// `today` is the date that the page shows.
pub fn Face.of(card: Card, errand: Errand, today: Day) -> Face {
  // A card is never shown as thrown before its launch date, and always is from that date on.
  claim if today < card.launch.day() {
    result.posted.starts_with("To be thrown ")
      and result.postmarks.is_empty()
      and result.news == "Waiting on the launcher."
  } else {
    result.posted.starts_with("Thrown ") and result.postmarks == card.envelope.postmarks()
  }

  // From then on, its last line tells the card's fate.
  claim if today >= card.launch.day() {
    match (card.envelope.fate, card.envelope.beside) {
      (:flying, _) => result.news == "On its way to {errand.friend}."
      (:delivered, _) => result.news == "Delivered on {errand.friend}'s birthday!"
      (:crashed, some(planet)) => result.news.starts_with("Crashed into {planet.label}")
      (:crashed, none) => result.news == "Crashed into the Sun."
      (:lost, _) => result.news.starts_with("Lost. ")
    }
  }

  // The player is never told of a delivery that hasn't happened.
  claim if result.news.starts_with("Delivered") { card.envelope.fate == :delivered }

  launch = words.launch_of(card.launch)
  if today < card.launch.day() {
    return Face { posted: "To be thrown {launch}", postmarks: [], news: "Waiting on the launcher." }
  }

  Face {
    posted: "Thrown {launch}",
    postmarks: card.envelope.postmarks(),
    news: words.news_of(card, errand),
  }
}

// The envelope of a card in the album.
pub fn Face.kept(entry: Entry) -> Face {
  Face {
    posted: "Thrown {words.launch_of(entry.launch)}",
    postmarks: entry.postmarks,
    news: words.delivery_to(entry.errand),
  }
}
