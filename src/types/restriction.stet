import json { Json }
import ./scope { Kind, Scope }

// A score that has no room, as it's shown. logic/restrictions.stet works these out.
pub data Restriction is Json {
  id: Text,
  kind: Kind,
  account: Text?,
  source: Text?,
  device: Text?,
  began_at: Moment,
  ends_at: Moment,
  exact: Bool,  // false if attempts in flight may succeed and end it sooner
}

pub fn Restriction.scope(self) -> Scope {
  Scope { name: @account else "", source: @source else "", device: @device else "" }
}
