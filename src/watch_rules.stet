// How a watch may change. `State.rules` asks these about every change, so they're written apart
// from the code in watch.stet that makes the changes.
import ./watch { Watch }

pub fn allows_check_in(before: Watch, after: Watch, is_owner: Bool, now: Moment) -> Bool {
  if after.latest == before.latest { return true }
  latest = after.latest else return false
  is_owner and latest.round > before.round() and latest.at == now and latest.deadline > now
}
