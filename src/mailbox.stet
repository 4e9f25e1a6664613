// Mail to ann+1@ and ann+2@ goes to ann@, so those addresses only get one account between them.
import error
import unicode
import server/members { Members, NewMember }

// An address without its capitals, or its tag, which runs from the first + up to the @.
fn mailbox_of(email: Str) -> Text {
  (local_part, some(domain)) = email.cut('@') else panic("every account is named by an address")
  unicode.fold_simple("{local_part.cut('+').0}@{domain}")
}

// `everyone` has the disabled and the invited, and by now the joiner too.
pub fn check_is_free(everyone: Members, joiner: NewMember) {
  wanted = mailbox_of(joiner.name)
  if everyone.list().items
      .any(other => other.id != joiner.id and mailbox_of(other.name) == wanted) {
    fail error.with_field(error.bad_request("That mailbox already has an account."), "email")
  }
}
