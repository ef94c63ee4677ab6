// What a look at a restriction showed. Staff are given it as a text, and quote that to lift, so a
// look saves nothing and outlasts a restart.
import bytes { Bytes }
import codec
import ./scope { Account, Scope, SignIn, Source, digest, name_of, source_today }

// A sign-in that was shown as staying closed.
pub data Promise { account: Account, source: Source, until: Moment }

pub fn Promise.sign_in(self, lifted: Scope) -> SignIn {
  source = source_today(@source)
  sign_in = SignIn { account: @account, name: name_of(@account), source, device: none }
  if lifted.device == "" { sign_in } else { SignIn { ..sign_in, device: lifted.device } }
}

pub data Preview is Bytes {
  restriction: Text,  // its id
  times_lifted: Int,
  failures: List<Text>,  // the attempts that a lift would forgive
  promises: List<Promise>,
}

// The digest is for a text that was copied wrongly. It needs no key, since staff could get nothing
// by forging a preview that a new look wouldn't give them.
pub fn Preview.quote(self) -> Text {
  claim read(result) == some(self)

  body = codec.hex(bytes.encode(self))
  body + digest([body])
}

pub fn read(quoted: Str) -> Preview? {
  body = try quoted.slice(0, quoted.size - 32)
  if quoted != body + digest([body]) { return none }
  bytes.try_decode<Preview>(try codec.from_hex(body))
}
