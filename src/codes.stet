// The codes in the handlers' files. Each has just one spelling, so that a bag can't pass for two
// bags, and each is safe to print and to put in a URL.

// A bag's tag number, a party's booking reference or a flight number.
pub type Code = Text where is_code(it), "must be capital letters and digits"

pub type Airport = Text where it.size == 3 and is_code(it), "must be a code such as AMS"

fn is_code(text: Str) -> Bool {
  not text.is_empty() and text.bytes.all(byte => byte is 'A'..='Z' | '0'..='9')
}
