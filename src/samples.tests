// Values that several modules' tests share.
import ./alphabet { Alphabet }

pub const icelandic_letters = "aábcdðeéfghiíjklmnoópqrstuúvwxyýzþæö"

pub fn icelandic() -> Alphabet {
  Alphabet.parse(icelandic_letters) catch e { panic("the sample alphabet is valid: {e}") }
}
