// Why a request was refused. The client gets "ERR" and the case's name.
pub type Refusal =
  | login_first  // The connection's first line wasn't a LOGIN.
  | bad_token
  | unknown_command
  | bad_arguments  // There are too many or too few, or one is malformed.
  | no_such_find
  | no_such_group
  | not_a_sorter
  | already_subscribed
  | not_subscribed
  | not_holding
  | no_opinion   // The sorter has no opinion that names a group under this label.
  | has_opinion  // The sorter already has one under the label that it would be moved to.
  | superseded   // The sorter has a later opinion of this find.
  | full         // There's no room for another find.
  | try_later    // Nothing was done.
  | maybe_saved  // The disk failed while the opinion was being saved.
