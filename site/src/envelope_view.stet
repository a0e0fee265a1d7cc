// A card's envelope, with its postmarks in order.
import ./face { Face }
import ./words

pub view EnvelopeView(face: Face, ...article) {
  <article class="envelope" ...>
    <p class="posted">{face.posted}</p>
    <ol aria-label="Postmarks">
      for k, mark in face.postmarks key k {
        <li class="{mark.planet.name}">
          <strong>{mark.planet.label}</strong>
          <span>{words.day_and_month(mark.day)}</span>
          <span>{words.date_of(mark.day).year}</span>
        </li>
      }
    </ol>
    <p class="news">{face.news}</p>
  </article>
}
