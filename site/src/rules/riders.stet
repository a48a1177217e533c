// The queue of riders. The regulars come first, and after them the passers-by never run out.
import random { Rng }
import ./letters
import ./request { Request, Topic }
import ./ride { Ride }

pub data Rider { name: Text, face: Text, remark: Text, request: Request }

// Each regular asks for what their phrase did, on their topics.
table Regular | name_shown: Str  | face: Str | phrase: Str                        | topics: [Topic]                        | remark: Str {
  pip         | "Pip"            | "🐸"      | "wild horses"                      | [:drops]                               | "It's my first time. I'd like two good hops, and no more."
  zed         | "Zed"            | "🦓"      | "zebra dance"                      | [:plunge, :finish]                     | "Take me to the very top, and don't spare the horses."
  nan         | "Nan"            | "👵"      | "wild goose chases"                | [:drops, :finish]                      | "Thrill me, dear, but mind my tea at the end."
  bramble     | "Bramble"        | "🦔"      | "one big hill"                     | [:lift, :drops, :finish]               | "I curl up if it's too high. Just one big drop?"
  rusty       | "Rusty"          | "🐶"      | "red panda"                        | [:lift, :drops, :floor]                | "I want to get close enough to sniff the grass."
  inky        | "Inky"           | "🐙"      | "zoo trip"                         | [:drops, :floor, :breather]            | "Keep my arms off the ground, and give me a moment to untangle them."
  vix         | "Vix"            | "🦊"      | "weird robot dance"                | [:drops, :hilltop]                     | "The best bit is when you think you won't make it."
  hoot        | "Professor Hoot" | "🦉"      | "wise old hens"                    | [:drops, :floor, :finish]              | "One swoops, one never scrapes, and one lands with dignity."
  moss        | "Moss"           | "🐢"      | "worn spoon on pink milk"          | [:drops, :length]                      | "No frights, please. I'm in no hurry at all."
  bongo       | "Bongo"          | "🐵"      | "yellow banana boat"               | [:drops, :hilltop, :breather, :finish] | "Up, down, up, down! And somewhere flat to peel a snack."
  boo         | "Captain Boo"    | "👻"      | "young pirates sail far from home" | [:drops, :length]                      | "Give me a long voyage on a rough sea. I've nothing to lose."
  ember       | "Ember"          | "🐲"      | "young dragons breathe fire again" | [:drops, :hilltop, :length]            | "I have flown for nine hundred years. Impress me."
}

pub const regular_count = Regular.all.size

// The same number always gives the same rider, so a saved answer goes on meaning the same thing.
pub fn rider_at(number: Size) -> Rider {
  claim terminates

  // A test lists the regulars' wishes.
  claim number < regular_count or result.request.wishes.size > 0

  regular = Regular.all.get(number) else return passer_by(number)
  request = request_from(regular.phrase, regular.topics) else panic("a regular's phrase gets home")
  Rider { name: regular.name_shown, face: regular.face, remark: regular.remark, request }
}

pub fn face_at(number: Size) -> Text {
  if Regular.all.get(number) is some(regular) { regular.face } else { stranger_at(number).1 }
}

// A friend's dare asks for what their own phrase did. Returns none unless that phrase gets home.
pub fn daring_friend(phrase: Str) -> Rider? {
  claim if result is some(friend) { friend.request.wishes.size > 0 }
  claim if result is some(friend) {
    friend.request.source.phrase.levels == letters.heights_in(phrase)
  }

  request = try request_from(phrase, [:drops, :finish, :hilltop, :length, :plunge])
  Rider { name: "A friend", face: "😈", remark: "I built a ride that does this. Can you?", request }
}

fn request_from(phrase: Str, topics: [Topic]) -> Request? {
  claim if result is some(request) and topics.has(:drops) { request.wishes.size > 0 }

  Request.from(try Ride.of(phrase), topics)
}

const strangers: List<(Text, Text)> = [
  ("Mabel", "🐮"), ("Otto", "🐻"), ("Juniper", "🐰"), ("Rex", "🦁"), ("Bao", "🐼"), ("Tilly", "🐱"),
  ("Gus", "🐷"), ("Unit 7", "🤖"), ("Waddles", "🐧"), ("Zorp", "👽"), ("Kip", "🐨"),
]

const remarks: List<Text> = [
  "I came a long way for this.",
  "My cousin says that it can't be done.",
  "I dreamed of this ride last night.",
  "I've been in this queue since lunch.",
  "I know just what I like.",
]

const openers = "young zany zippy yellow your wild wise weird wacky wobbly woozy wicked velvet ten the those tiny three six seven sleepy shiny silly red"
const creatures = "apes bears bees camels chickens clowns crabs dragons eagles eels frogs geese goblins hens hippos lions llamas mice moles monks owls pandas penguins pigs pirates poodles robots seals sheep"
const deeds = "bake climb dance dive dream fall gallop giggle glide hop howl hum jump leap nap roll sail sing ski slide spin swim tumble"

const endings =
  "again ahead alone along away back downhill fast high home madly north on past uphill"

fn stranger_at(number: Size) -> (Text, Text) { strangers[number % strangers.size] }

// About one made-up phrase in six gets home, so nobody is expected to need the last resort.
const most_tries = 1000
const last_resort = "young pandas leap back"

fn passer_by(number: Size) -> Rider {
  (name, face) = stranger_at(number)
  request = made_up_request(number, most_tries)
  Rider { name, face, remark: remarks[number % remarks.size], request }
}

// Makes up phrases and rides them, until one gets home.
fn made_up_request(seed: Size, tries: Size) -> Request {
  claim result.wishes.size > 0

  var rng = random.new(seed)
  var topics = Topic.all.filter(topic => topic != :drops)
  rng.shuffle(edit topics)
  topics.insert(0, :drops)
  for _ in 0..tries {
    phrase = [openers, creatures, deeds, endings].map(choices => pick(choices, edit rng)).join(" ")
    if request_from(phrase, topics[..4]) is some(request) { return request }
  }

  request_from(last_resort, topics[..4]) else panic("the last resort gets home")
}

fn pick(choices: Str, edit rng: Rng) -> Text {
  listed = choices.words().list()
  listed[rng.below(listed.size)]
}
