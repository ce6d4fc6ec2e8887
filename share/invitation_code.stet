// Only the page keeps an invitation's code, and it finds the invitation just as the server does.
import codec
import sha256

pub fn id_for(code: Str) -> Text { codec.hex(sha256.sha256(code)) }
