// A whole decision, in the part of a link after the #, which a browser never sends to a server.
import codec
import json
import ./decisions { Decision }

const prefix = "decision="

pub fn write(decision: Decision) -> Text { "{prefix}{codec.base64_url(json.encode(decision))}" }

pub fn is_shared_decision(fragment: Str) -> Bool { fragment.starts_with(prefix) }

// Reading tests the claims on each type, so an edited link can't bring in weights that break them.
pub fn read(fragment: Str) -> Decision? {
  bytes = try codec.from_base64(try fragment.strip_prefix(prefix))
  json.try_decode<Decision>(try bytes.utf8())
}
