// Lemmas about what a series of replies does to a follower.
part of followers

proof fn replies_add_up(start: Follower, stopped: Follower, first: [Reply], rest: [Reply]) {
  require start.leads_to(stopped, first)
  claim identical(stopped.after_all(rest), start.after_all(first + rest))

  if rest.size > 0 {
    replies_add_up(start, stopped, first, rest[..rest.size - 1])
    prove identical((first + rest)[..first.size + rest.size - 1], first + rest[..rest.size - 1])
  } else {
    prove identical(first + rest, first)
  }
}
