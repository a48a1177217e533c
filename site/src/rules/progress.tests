import ./samples { listed_word, ride_of }

test "an answer needs a ride that got home and pleased that very rider" {
  expect Answer.of(0, ride_of("Wild, horses!"))?.text == "wild horses"

  // The first has Pip's two big drops but stalls, and the second gets home with three.
  expect Answer.of(0, ride_of(each("maze", "wild goose chases"))) is none
  expect Answer.of(2, ride_of("wild goose chases")) is not none
}

test "every saved answer can be rebuilt, and pleases its rider again" (tries: List<(u8, u16)>) {
  var kept = Progress()
  for (choice, pick) in tries[..min(tries.size, 8)] {
    // Half of these are some rider's own phrase, since few phrases please anyone by chance.
    number = Int(choice % 16)
    text = if pick % 2 == 0 {
      riders.rider_at(number + Int(pick / 2 % 2)).request.source.phrase.text()
    } else {
      "Zoo, {listed_word(pick)}"
    }

    if Answer.of(number, ride_of(text)) is some(answer) { kept.keep(answer) }
  }

  loaded = Progress.from_saved(json.encode(kept)) else panic("progress can't be read back")
  expect loaded == kept
  for number, text in loaded.answers {
    expect riders.rider_at(number).request.is_met_by(ride_of(text))
  }
}

test "saved text that has lost its answers is damaged, and an empty list of them isn't" {
  expect Progress.from_saved(each(`{}`, `{"answers":null}`, `{"answerz":[[0,"zebra"]]}`)) is none
  expect Progress.from_saved(`{"answers":[]}`)?.pleased_count() == 0
  expect Progress.from_saved(`{"answers":[[0,"zebra"]],"later":1}`)?.pleased_count() == 1
}
