// The postmaster plays for anyone who would rather watch. He sees no more than the player does, and
// simply circles the card that came nearest.
import ./counts { Counts }
import ./lasso { Lasso }
import ./throw { Throw }

// These are in seconds.
const time_to_study: F32 = 5
const time_to_draw: F32 = 1.5
const time_to_celebrate: F32 = 7

const most_throws = 5

pub type Move = wait | draw(Lasso) | close(Lasso) | move_on

// `counts` are of a batch whose flight ended `seconds` ago.
pub fn next_move(throw: Throw, counts: Counts, seconds: F32) -> Move {
  if counts.tally.delivered >= counts.tally.total() / 200 or throw.number() >= most_throws {
    return if seconds < time_to_celebrate { :wait } else { :move_on }
  }

  progress = (seconds - time_to_study) / time_to_draw
  if progress < 0 { return :wait }
  circle = Lasso.around(throw.place_of(counts.best))
  if progress < 1.3 { :draw(circle.first_part(progress)) } else { :close(circle) }
}
