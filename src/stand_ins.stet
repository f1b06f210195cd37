// The identifiers that a partner gets in place of the real ones.
import codec
import sha256

// Nobody can work this out without the partner's secret, which never leaves the service.
pub fn stand_in_for(secret: [u8; 32], customer: Str) -> Text {
  codec.hex(sha256.hmac(secret, customer).to_send()[..16])
}

// Partners hold these, so they mustn't change. The answers are from Python's hmac module.
expect stand_in_for([0; 32], "ann") == "78352bae17eb6789b087bccad1370630"
expect stand_in_for([1; 32], "ann") == "d6b4fe4fb5a556eadede70c66740f387"
