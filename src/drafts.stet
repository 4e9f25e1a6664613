// A host's plans for rounds that haven't opened yet.
import server/backend { Tx, User }
import server/private_rows { Private }
import ../share/templates { Template }
import ./access
import ./state { State }

// Returns the new draft's id.
export mutation create(user: User, edit db: State, edit tx: Tx, template: Template) -> Text {
  access.check_may_host(user)
  id = tx.new_id()
  db.drafts.insert((user.id, id), Private(user.id, template.plan()))
  id
}
