// The codes in the handlers' files. Each has just one spelling, so that a bag can't pass for two
// bags, and each is safe to print and to put in a URL.

// A party's booking reference, a flight number or a tag number in the ledger.
pub type Code = Text where is_code(it), "must be capital letters and digits"

pub type TagNumber = Text
  where it.size == 10 and it.bytes.all(byte => byte.is_digit()), "must be 10 digits"

pub type Airport = Text where it.size == 3 and is_code(it), "must be a code such as AMS"

fn is_code(text: Str) -> Bool {
  not text.is_empty() and text.bytes.all(byte => byte is 'A'..='Z' | '0'..='9')
}
