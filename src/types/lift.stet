import json { Json }
import ./reason { Reason }
import ./restriction { Restriction }

// The record of a lift, with the restriction as it stood.
pub data Lift is Json { by: Text, at: Moment, reason: Reason, restriction: Restriction }
