import random
import ./helpers {
  at, bare_park, clicked, day_at, night_of, park_of, volcano_night, whole_day, with_placards,
}
import ./park { Park, Time }
import ./railings
import ./report
import ./grid

fn review_of(drawing: Str, number: Size = 0) -> Review {
  today = whole_day(park_of(drawing), number + 1)
  write(today.guests[number], "Teacup") else panic("everyone has arrived by closing time")
}

test "a bare line gets a bare review" {
  expect review_of("G>>P") == Review {
    stars: 3,
    headline: "Perfectly pleasant standing",
    body: "There was nothing to look at. I never saw a crowd. The Teacup was the best part, and it lasts eight seconds.",
  }
}

test "a reveal is praised, and the tunnel gets the credit" {
  review = review_of("Ge>>>>>P\n.#8")
  expect review.stars == 4
  expect review.body.starts_with("We came out of a tunnel and there was the pocket volcano!")
  expect review.body.ends_with("Sadly, it all ends in the Teacup.")
}

test "a sight that was spoiled isn't praised, and the review says what spoiled it" {
  expect review_of("G>>>P\n....8").body.starts_with("I spotted the pocket volcano from miles off")
  expect review_of("G>>>P\n18").body.starts_with("The pocket volcano turned up along with")
}

test "the crowd and the wait are given as the guest met them" {
  // The tenth guest sees the five cells ahead full. They join on beat 13 and board on beat 54, and
  // so take 41 beats over 12 steps.
  body = review_of("G>>>>>>>>>>P", 9).body
  expect body.contains("I counted 5 heads") and body.contains("For 14 seconds we didn't move")
  expect not body.contains("of tunnel")
  expect review_of("GeeeeeeeeeeP", 9).body.contains("19 seconds of tunnel")
}

test "a guest who stood beside a spectacle says so" {
  expect review_of("G>>>P\n....5", 4).body.contains("but there was the juggler to watch")
}

test "there's no review before a guest arrives, and no verdict before they've ridden" {
  var today = day_at(park_of("G>P"), 10)
  today.advance()
  expect write(today.guests[1], "Teacup") is none
  expect write(today.guests[0], "Teacup")?.body.ends_with("Posted from the line.") == true
  today.finish()
  expect write(today.guests[9], "Teacup")?.headline == "Couldn't even queue"
}

test "a guest who enjoyed the queue doesn't grumble about standing" {
  expect review_of("G>>>P\n8", 4).body.contains("and I hardly minded")
  expect review_of("G>>>P", 4).body.contains("and aged")
}

fn bodies(park: Park) -> List<Text> {
  whole_day(park, 24).guests.filter_map(guest => write(guest, "Teacup")?.body)
}

test "a night's reviews tell of the dark, and never invent a tunnel" {
  posted = bodies(each(volcano_night(), night_of("G>>>>>>>>>>P\n########1\n........*")))
  expect posted.any(body => body.contains("in the dark"))
  expect not posted.any(body => body.contains("tunnel"))
}

test "a reveal at night is credited to the dark or to a tunnel, whichever came just before" {
  expect bodies(night_of("G>>>P\n###1\n\n...*"))[0]
    .starts_with("We'd been in the dark, and there was the gnome")
  expect bodies(night_of("G>e>P\n###1\n\n...*"))[0].starts_with("We came out of a tunnel")
}

test "time on unlit steps isn't counted as time in a tunnel" {
  expect bodies(night_of("Ge>>>>>>>>>P"))[9].contains("I spent 19 seconds in the dark.")
  expect bodies(night_of("GeeeeeeeeeeP"))[9].contains("19 seconds of tunnel")
}

const nothing_to_see: List<Text> = [
  "There was nothing to look at.",
  "The highlight was a rope.",
  "I saw no sights, unless you count railings.",
]

test "guests whom placards cheered mention one, and don't say that there was nothing to see" {
  park = with_placards([at(4, 9), at(6, 7), at(9, 3)])
  (cheered, bare) = (bodies(park), bodies(bare_park()))
  for i, sentence in nothing_to_see {
    expect cheered[i].contains("placard") and not cheered[i].contains(sentence)
    expect bare[i].starts_with(sentence) and not bare[i].contains("placard")
  }

  expect report.of(whole_day(park, 24)).queue_mood == 51
}

test "a guest who met no spectacle tells of a placard if one cheered them, and else of nothing" (
  seed: u32,
) {
  var rng = random.new(seed)
  cells = rng.sample(grid.all_cells, 8)
  var park = with_placards(cells[..rng.below(5)], each(Time.all))
  park = clicked(park, :spectacle(:gnome), cells[5..5 + rng.below(2)])
  if park.plot.time == :night { park = clicked(park, :post(:lamp), cells[6..]) }
  if not railings.join(park).reaches_ride() { return }
  for guest in whole_day(park, 6).guests {
    body = write(guest, "Teacup")?.body else panic("everyone has arrived by closing time")
    saw_no_spectacle = guest.journey.beats.all(beat => beat.view.spectacles.is_empty())
    saw_placard = guest.journey.beats.any(beat => not beat.view.placards.is_empty())
    expect body.contains("placard") == (saw_no_spectacle and saw_placard)
    expect nothing_to_see.any(it => body.contains(it)) == (saw_no_spectacle and not saw_placard)
  }
}
