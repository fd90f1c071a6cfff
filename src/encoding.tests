import random { Rng }

// Changes the case of some letters, and puts hyphens and underscores anywhere.
fn respelled(name: Str, edit rng: Rng) -> Text {
  marks = ["", "", "", "-", "_", "-_"]
  var text = Text(marks[rng.below(marks.size)])
  for c in name.chars {
    text += if rng.below(2) == 0 { "{c}".upper_ascii() } else { "{c}" }
    text += marks[rng.below(marks.size)]
  }

  text
}

fn declaration_of(name: Str, edit rng: Rng) -> Text {
  quote = ["'", `"`][rng.below(2)]
  "<?xml version={quote}1.0{quote} encoding={quote}{respelled(name, edit rng)}{quote}?>"
}

test "an encoding's name decides how it's read, and its spelling doesn't" (seed: u64) {
  var rng = random.new(seed)
  accents: [u8; 3] = [0x80, 0x92, 0xe9]  // These aren't valid UTF-8.
  for name in ["iso88591", "latin1", "windows1252", "cp1252"] {
    start = "{declaration_of(name, edit rng)}<A_B>a-b"
    expect decode(concat([start, accents])) == "{start}€’é"
    expect decode("{start}€’é") == "{start}€’é"
  }

  for name in [
    "iso885915", "iso88592", "latin10", "latin 1", "xlatin1", "cp1251", "1252", "utf8", "",
  ] {
    start = "{declaration_of(name, edit rng)}<A b='latin1'>"
    expect decode(concat([start, accents])) is none
    expect decode("{start}€’é") == "{start}€’é"
  }
}

test "only an XML declaration names an encoding" {
  start = each("<A encoding='latin1'>", "<?x-ml encoding='latin1'?>", "_<?xml encoding='latin1'?>")
  expect decode(concat([start, [0xe9]])) is none
}
