// The lemmas behind `of` and `least_cure_db`.
part of verdict

proof fn limits_are_kept(listeners: [Listener], receptions: [Reception], mast: Site) {
  require is_permutation(receptions.map(each => each.listener), listeners)

  claim all_have_limits(listeners, mast)
    == all_have_limits(receptions.map(each => each.listener), mast)
}

proof fn bracket_is_cure(
  too_little: Int,
  enough: Int,
  was: Reception,
  carriers: [Carrier],
  limit_dbm: LimitDbm,
) {
  require 0 <= too_little <= enough <= too_little + 1
  require was.listener.receiver.rejection_db.ceil().to_int(0, 1000) is some(used_db)
    and enough <= 1000 - used_db
  require reruns_as(true, enough, was, carriers, limit_dbm)
  require too_little == 0
    or (too_little < enough and reruns_as(false, too_little, was, carriers, limit_dbm))

  claim is_cure(enough, was, carriers, limit_dbm)
}
