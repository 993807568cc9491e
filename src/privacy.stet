// Proves that what's in a note makes no difference to what the wrong person is sent, even in a
// refusal. Nothing calls this code.
import server/backend { Now, Tx, User }
import server/private_rows { Private }
import ./brief
import ./notes
import ./reading
import ./silence
import ./state { Contents, Note, State }

type Outcome<T, E> = replied(T) | refused(E)

fn outcome<T, E>(call: fn() -> T fails E) -> Outcome<T, E> {
  :replied(call() catch refusal { return :refused(refusal) })
}

// One of her notes, and two things that she might have written in it.
pub data Secret { owner: Text, id: Text, note: Note, first: Contents, second: Contents }

fn Secret.write(self, edit db: State, contents: Contents) {
  db.notes.put((@owner, @id), Note { ..@note, contents: Private(@owner, contents) })
}

// Once a note is open, all her editors may know its title, and those whom it names its text.
spec fn may_tell(db: State, user_id: Str, secret: Secret, now: Moment) -> Bool {
  is_named =
    db.people.row(user_id) is some(person) and secret.note.terms.readers.has(person.address)
  brief.is_editor(db, user_id, secret.owner)
    and brief.is_open(db, secret.owner, secret.note, now)
    and (is_named or secret.first.title != secret.second.title)
}

// They may ask for this note or for any other.
pub fn envelope_keeps(
  edit db: State,
  secret: Secret,
  user: User,
  now: Now,
  owner: Text,
  id: Text,
) -> ProofOnly<Bool> fails nothing {
  claim result

  secret.write(edit db, secret.first)
  first = outcome(() => reading.envelope(user, db, now, owner, id))
  secret.write(edit db, secret.second)
  second = outcome(() => reading.envelope(user, db, now, owner, id))
  proof_only(may_tell(db, user.id, secret, now) or identical(first, second))
}

pub fn record_keeps(
  db: State,
  tx: Tx,
  secret: Secret,
  user: User,
  owner: Text,
  id: Text,
) -> ProofOnly<Bool> fails nothing {
  claim result

  first = outcome(() => try_record(db, tx, secret, secret.first, user, owner, id))
  second = outcome(() => try_record(db, tx, secret, secret.second, user, owner, id))
  proof_only(may_tell(db, user.id, secret, tx.now) or identical(first, second))
}

fn try_record(
  db: State,
  tx: Tx,
  secret: Secret,
  contents: Contents,
  user: User,
  owner: Str,
  id: Str,
) {
  var scratch = copy db, scratch_tx = copy tx

  // allow(lost-edit): only the reply is compared.
  secret.write(edit scratch, contents)

  // allow(lost-edit): only the reply is compared.
  reading.record(user, edit scratch, edit scratch_tx, owner, id)
}

// This is the query with which she fetches a note to edit it.
pub fn own_note_keeps(edit db: State, secret: Secret, user: User, id: Text) -> ProofOnly<Bool>
    fails nothing {
  claim result

  secret.write(edit db, secret.first)
  first = outcome(() => notes.one(user, db, id))
  secret.write(edit db, secret.second)
  second = outcome(() => notes.one(user, db, id))
  proof_only(user.id == secret.owner or identical(first, second))
}

// A proof can't compare two walks of a changed table, so this is only about refusals. The query's
// own claims say what's in a reply.
pub fn situation_refusal_keeps(
  edit db: State,
  secret: Secret,
  user: User,
  now: Now,
  owner: Text,
) -> ProofOnly<Bool> fails nothing {
  claim result

  secret.write(edit db, secret.first)
  first = outcome(() => silence.situation(user, db, now, owner))
  secret.write(edit db, secret.second)
  second = outcome(() => silence.situation(user, db, now, owner))
  proof_only((first is :replied(_) and second is :replied(_)) or identical(first, second))
}
