// Links to the page: how they're written, how they're read, and when they leave the address.
import browser
import router
import ./rules/dares
import ./rules/phrase { Phrase }
import ./rules/riders { Rider }

// What a link can bring. These are the names in its query, so old links rely on them.
pub type Part = ride | dare

pub fn link_to_ride(ridden: Phrase) -> Text { link_with(:ride, ridden.words.join("-")) }
pub fn link_to_dare(answer: Phrase) -> Text { link_with(:dare, dares.code_for(answer)) }

fn link_with(part: Part, value: Str) -> Text {
  "{window.location.origin}{window.location.pathname}?{part.name}={value}"
}

fn value_of(part: Part) -> Text? { router.query(part.name) }

pub fn has(part: Part) -> Bool { value_of(part) is not none }

// The text that the link brings for the field.
pub fn linked_text() -> Text? {
  written = try value_of(:ride)
  phrase.words_in(phrase.cut_to_fit(written)).join(" ")
}

// Returns none if the link has no dare, or a damaged one.
pub fn daring_friend() -> Rider? { dares.rider_for(try value_of(:dare)) }

// Takes out a part that the player has replaced, since a reload would bring it back.
pub fn forget(part: Part) {
  if not has(part) { return }
  router.replace(match part {
    :ride if value_of(:dare) is some(code) => "/?dare={code}"
    :dare if value_of(:ride) is some(written) => "/?ride={written}"
    else => "/"
  })
}
