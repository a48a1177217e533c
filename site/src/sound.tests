import test_tabs { BrowserTab, wait }
import ./visitor { headline, open_park }

type QuietSpeaker {}

QuietSpeaker is Speaker {
  fn wake(self) {}
  fn start(self, _tone: Tone) {}
}

with test_tabs, Speaker = QuietSpeaker {}

fn watch_ride(tab: BrowserTab, phrase: Str) {
  tab.type("Your phrase", phrase)
  tab.click("Ride")
  wait(10s)
  expect headline(tab).size == 1
}

test "no sound is started while the page is muted, and sounds are once it isn't" {
  set_time_limit(120s)

  // There's a note for each letter that the car gets to, and a tune of four at the end.
  (phrase, notes) = each(("zebra", 5 + 4), ("maze", 2 + 4))
  tab = open_park()
  tab.click("Mute")
  watch_ride(tab, phrase)
  expect Speaker.start.calls.size == 0

  tab.click("Mute")
  watch_ride(tab, phrase)
  shapes = Speaker.start.calls.map(call => call.args.tone.shape)
  expect shapes.has(:square) and shapes.count(shape => shape == :triangle) == notes
}

test "Mute takes effect in the middle of a ride, and lasts through a reload" {
  set_time_limit(120s)
  tab = open_park()
  tab.click("Ride")
  wait(1s)
  tab.click("Mute")
  heard = Speaker.start.calls.size
  wait(5s)
  tab.reload()
  watch_ride(tab, "zebra")
  expect heard > 0 and Speaker.start.calls.size == heard
}

test "the sound stays off after a reload" {
  tab = open_park()
  expect tab.attribute("Mute", "aria-pressed") == "false"
  tab.click("Mute")
  tab.reload()
  expect tab.attribute("Mute", "aria-pressed") == "true"
}
