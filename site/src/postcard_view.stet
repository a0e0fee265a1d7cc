// The envelope of the card that's being followed, with its postmarks in order.
import ./card { Card }
import ./errand { Errand }
import ./words

pub view Postcard(card: Card, errand: Errand) {
  <article class="postcard" aria-label="The card that's being followed">
    <p class="posted">
      "Thrown {words.moment(card.launch.time, 0)}, at {words.speed(card.launch.speed, 0)}"
    </p>
    <ol aria-label="Postmarks">
      for k, mark in card.envelope.postmarks() key k {
        <li class="{mark.planet.name}">
          <strong>{mark.planet.label}</strong>
          <span>{words.day_and_month(mark.day)}</span>
          <span>{words.date_of(mark.day).year}</span>
        </li>
      }
    </ol>
    <p class="news">{words.news_of(card, errand)}</p>
  </article>
}
