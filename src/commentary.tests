import ./helpers { amend, balls, dots, missed, small_fixture }
import ./invented { each_feed }
import ./model

fn remarks_on(events: [Event]) -> List<Text> {
  follow(Feed { fixture: small_fixture(1), events }).remarks
}

test "each amendment is told, from what the delivery last was" {
  events = balls([:runs(1)]) + amend(1, :wide(0)) + amend(1, :no_ball(4)) + amend(1, :void)
  expect remarks_on(events) == [
    "Delivery 1 is amended from 1 run to a wide.",
    "Delivery 1 is amended from a wide to a no-ball + 4.",
    "Delivery 1 is amended from a no-ball + 4 to void.",
  ]
}

test "an impossible delivery is named once, until the last of them is mended" {
  events = balls([:runs(1), :out("Bela"), :runs(1), :out("Asha")])
    + amend(1, :runs(2))
    + balls([:void], from: 5)
    + amend(2, :out("Asha"))
    + amend(4, :out("Bela"))
  expect remarks_on(events) == [
    "Delivery 1 is amended from 1 run to 2 runs.",
    "  Delivery 2 has become impossible: Bela is given out, but Asha was on strike.",
    "Delivery 2 is amended from Bela out to Asha out.",
    "  Delivery 4 is impossible: Asha is given out, but Bela was on strike.",
    "Delivery 4 is amended from Asha out to Bela out.",
    "  Every delivery is possible again.",
  ]
}

test "a delivery that's impossible as it arrives counts once an earlier one is amended" {
  expect remarks_on(balls(dots(7)) + amend(3, :wide(1))) == [
    "Delivery 7 is impossible: the last over had already ended.",
    "Delivery 3 is amended from 0 runs to a wide + 1.",
    "  Every delivery is possible again.",
  ]
}

test "a ball taken out of the first innings makes the chase impossible" {
  expect remarks_on(balls(dots(6), dots(2)) + amend(6, :no_ball(0))) == [
    "Delivery 6 is amended from 0 runs to a no-ball.",
    "  Delivery 7 has become impossible: the first innings hadn't ended.",
  ]
}

test "the ball that a first innings is owed lets the chase be scored" {
  events = balls(dots(6), dots(2)) + amend(6, :wide(0)) + missed(9, :after, 6, :runs(2))
  expect remarks_on(events)[2..]
    == ["Delivery 9 is entered after delivery 6, as 2 runs.", "  Every delivery is possible again."]
}

test "a delivery has become impossible only if it was being scored, whatever its number" {
  events = balls(dots(6))
    + missed(7, :before, 1, :runs(0))
    + missed(8, :after, 6, :runs(4))
    + missed(9, :after, 2, :out("Bela"))
    + amend(9, :void)
    + amend(7, :out("Bela"))
  expect remarks_on(events) == [
    "Delivery 7 is entered before delivery 1, as 0 runs.",
    "  Delivery 6 has become impossible: the last over had already ended.",
    "Delivery 8 is entered after delivery 6, as 4 runs.",
    "Delivery 9 is entered after delivery 2, as Bela out.",
    "  Delivery 9 is impossible: Bela is given out, but Asha was on strike.",
    "Delivery 9 is amended from Bela out to void.",
    "  Delivery 6 is impossible: the last over had already ended.",
    "Delivery 7 is amended from 0 runs to Bela out.",
    "  Delivery 7 has become impossible: Bela is given out, but Asha was on strike.",
  ]
}

test "a missed delivery that only moves the impossible one says so if the reason changes" {
  events =
    balls([:out("Charu")]) + missed(2, :before, 1, :runs(0)) + missed(3, :before, 1, :runs(1))
  expect remarks_on(events) == [
    "Delivery 1 is impossible: Charu is given out, but Asha was on strike.",
    "Delivery 2 is entered before delivery 1, as 0 runs.",
    "Delivery 3 is entered before delivery 1, as 1 run.",
    "  Delivery 1 is impossible: Charu is given out, but Bela was on strike.",
  ]
}

test "each change in what's impossible is told, and says whether that delivery was being scored" {
  feed = each_feed(seeds: 100)
  var expected = List<Text>()
  for at, event in feed.events {
    (was_scored, before) = model.standing(feed.fixture, feed.events[..at])
    (_, after) = model.standing(feed.fixture, feed.events[..at + 1])
    if after == before { continue }

    indent = if event.action is :ball(_) { "" } else { "  " }
    expected.push(
      indent + match after {
        none => "Every delivery is possible again."
        some((number, why)) => {
          verb = if was_scored.any(entry => entry.number == number) { "has become" } else { "is" }
          "Delivery {number} {verb} impossible: {objection_text(why)}."
        }
      }
    )
  }

  expect follow(feed).remarks.filter(remark => remark.contains("possible")) == expected
}

test objection_text {
  :innings_over(:all_out)        => "the side was already all out"
  :innings_over(:overs_bowled)   => "the last over had already ended"
  :innings_over(:target_reached) => "the match had already been won"
  :first_innings_unfinished      => "the first innings hadn't ended"
  :not_on_strike("Bela", "Asha") => "Bela is given out, but Asha was on strike"
}
