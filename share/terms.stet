// When a note opens, and to whom. The server decides by these, and her preview uses them too.

pub type DelayHours = Int where 0 <= it <= 720, "Choose from 0 to 720 hours, which is 30 days."
pub type Quorum = Int where 1 <= it <= 12, "Choose from 1 to 12 editors."

// `quorum` is how many editors have to confirm, and `readers` has editors' email addresses.
pub data Terms { delay_hours: DelayHours = 12, quorum: Quorum = 2, readers: List<Text> = [] }

// An editor as her screen showed them when she picked them, as a reader, to remove or to give a new
// address. An address alone may since have gone to another of her editors.
pub data PickedEditor { name: Text, address: Text }

// The terms as her form has them.
pub data PickedTerms {
  delay_hours: DelayHours = 12,
  quorum: Quorum = 2,
  readers: List<PickedEditor> = [],
}

pub fn PickedTerms.by_address(self) -> Terms {
  Terms { delay_hours: @delay_hours, quorum: @quorum, readers: @readers.map(it => it.address) }
}

pub fn Terms.delay(self) -> Duration { 1h * @delay_hours }

// `overdue_by` is negative before her deadline.
pub fn Terms.are_met(self, overdue_by: Duration, confirmations: Int) -> Bool {
  // Her preview and `State.rules` both rely on this.
  claim result == (overdue_by.micros() >= @delay_hours * 3_600_000_000 and confirmations >= @quorum)

  overdue_by >= @delay() and confirmations >= @quorum
}

// What would keep a note from everyone, however long she was silent.
pub type Obstacle = too_few_editors | no_reader

// `accepted` has the addresses of the editors who have accepted.
pub fn Terms.obstacle(self, accepted: [Text]) -> Obstacle? {
  // If she isn't warned, someone can read the note once it's due and all have confirmed.
  claim (result is none)
    == (@are_met(@delay(), accepted.size) and any reader in @readers { accepted.has(reader) })

  if accepted.size < @quorum { return :too_few_editors }
  if not @readers.any(reader => accepted.has(reader)) { return :no_reader }
  none
}
