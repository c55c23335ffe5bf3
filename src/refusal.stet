// Why a request was refused. The client gets "ERR" and the case's name.
pub table Refusal    | ends_connection: Bool = false {
  // The client may be speaking another protocol, so its later lines mustn't run as commands.
  unknown_command    | true
  login_first        | true
  bad_token          | true
  bad_arguments      | false  // There are too many or too few, or one is malformed.
  no_such_find       | false
  no_such_group      | false
  not_a_sorter       | false
  already_subscribed | false
  not_subscribed     | false
  superseded         | false  // The sorter has a later opinion of this find.
  full               | false  // There's no room for another find.
  try_later          | false  // Nothing was done.
  maybe_saved        | false  // The disk failed while the opinion was being saved.
}
