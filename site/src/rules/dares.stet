// A dare travels in a link. Its phrase is written in hex, so that the link doesn't give it away.
import codec
import ./phrase { Phrase }
import ./riders { Rider }

pub fn code_for(answer: Phrase) -> Text { codec.hex(answer.text().bytes) }

// Anyone can write a link, so the phrase is ridden again before it's asked of the player.
pub fn rider_for(code: Str) -> Rider? {
  bytes = try codec.from_hex(code)
  riders.daring_friend(try bytes.utf8())
}

expect rider_for(code_for(Phrase("Wild horses")))?.request.source.phrase.text() == "wild horses"
expect rider_for(code_for(Phrase("maze"))) is none
expect rider_for(each("", "zebra", "7", "ff")) is none
