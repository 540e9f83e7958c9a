import ./commentary
import ./game { Delivery, InningsCard, Outcome }
import ./helpers { amend, balls, dots, missed, scorer_after, small_fixture }
import ./invented { each_feed, invent, muddle }
import ./model
import ./old_scorer { Feed }

fn differences(fixture: Fixture, events: [Event]) -> List<Comparison> {
  compare(scorer_after(fixture, events), events).filter(each => each.old_cell != each.new_cell)
}

// The causes for each row that differs, by its label.
fn blamed(events: [Event]) -> Map<Text, List<Cause>> {
  fixture = small_fixture(2)
  Map.of(differences(fixture, events), each => (each.row.label(fixture), each.causes))
}

test "an amendment that the old scorer patches well causes no difference" {
  expect blamed(balls([:runs(4), :runs(1)]) + amend(1, :runs(6))).is_empty()
}

test "the amended delivery is blamed, and not the later one that was given to the wrong batter" {
  found = blamed(balls([:runs(0), :runs(1)]) + amend(2, :runs(2)) + balls([:runs(4)], from: 3))
  expect found.keys() == ["Asha", "Bela", "On the field"]
  expect found.all((_, causes) => causes == [Cause.amended(2)])
}

test "each row is blamed only on the amendments that touch it" {
  entered = balls([Outcome.runs(4)] + dots(5) + [Outcome.runs(1), Outcome.runs(4)])
  found = blamed(entered + amend(7, :runs(2)) + amend(1, :runs(6)))
  expect found.get("After over 1") == [Cause.amended(1)]
  expect found.get("Asha") == [Cause.amended(7)]
  expect not found.has("Total")
}

test "two amendments can share a row, and are listed earliest first" {
  found = blamed(balls(dots(6)) + amend(5, :runs(2)) + amend(2, :runs(4)))
  expect found.get("After over 1") == [Cause.amended(2), Cause.amended(5)]
}

test "amendments that cancel out aren't blamed" {
  entered = balls([Outcome.runs(4), Outcome.runs(6)] + dots(4))
  found = blamed(entered + amend(1, :runs(6)) + amend(2, :runs(4)) + amend(3, :runs(2)))
  expect found.get("After over 1") == [Cause.amended(3)]
}

test "amendments that cancel out are blamed if one between them changes the row too" {
  entered = balls([Outcome.runs(4), Outcome.runs(0), Outcome.runs(6)] + dots(3))
  found = blamed(entered + amend(1, :runs(6)) + amend(3, :runs(4)) + amend(2, :runs(4)))
  expect found.get("After over 1") == [Cause.amended(1), Cause.amended(2), Cause.amended(3)]
}

test "an amendment isn't blamed for a row in which a later one hides its effect" {
  entered = balls([Outcome.runs(4)] + dots(4) + [Outcome.wide(0)])
  found = blamed(entered + amend(6, :runs(0)) + amend(1, :runs(6)))

  // The old scorer never ended the over, so it has no total that the first delivery could spoil.
  expect found.get("After over 1") == [Cause.amended(6)]
}

test "what the old scorer counts from an impossible delivery on is blamed on that delivery" {
  entered = balls([:runs(1), :out("Bela"), :runs(4)])
  found = blamed(entered + amend(1, :runs(2)) + amend(3, :runs(6)))
  expect found.get("Total") == [Cause.impossible(2)]
  expect found.get("On the field") == [Cause.impossible(2), Cause.amended(1)]
}

test "a missed delivery is named once, even if it was amended too" {
  found = blamed(balls([:runs(4)]) + missed(2, :before, 1, :runs(2)) + amend(2, :runs(1)))
  expect found.keys() == ["Asha", "Bela", "On the field"]
  expect found.all((_, causes) => causes == [Cause.missed(2)])
}

test "causes are listed in the order of play, and not by number" {
  events = balls(dots(6)) + amend(1, :runs(2)) + amend(4, :runs(4)) + missed(7, :after, 2, :runs(6))
  expect blamed(events).get("After over 1") == [Cause.amended(1), Cause.missed(7), Cause.amended(4)]
}

test "a missed delivery is kept in the experiments when its neighbor is left out" {
  found =
    blamed(balls([:runs(4), :out("Charu")]) + missed(3, :before, 2, :runs(0)) + amend(3, :runs(1)))
  expect found.get("Total") == [Cause.impossible(2)]
  expect found.get("On the field") == [Cause.impossible(2), Cause.missed(3)]
}

test "only deliveries that were amended are blamed" {
  game = invent(each(0..200))
  for difference in differences(game.fixture, game.events) {
    for cause in difference.causes {
      expect cause is :amended(number)
        and game.events.any(event => event.number == number and event.action is :amend(_))
    }
  }
}

// The feed as it would have been if this one delivery had needed no amendment.
fn with_one_corrected(events: [Event], number: Int, correct: Delivery) -> List<Event> {
  var kept = events.filter(event => not (event.number == number and event.action is :amend(_)))
  for edit event in kept {
    if event.number == number { event.action = :ball(correct) }
  }

  kept
}

test "a row changes when a delivery that it names is put right, and agrees after the last of them" {
  game = invent(each(0..100))

  // cards[n] is the old scorer's answer once the first n deliveries are entered correctly.
  var events = game.events
  var cards: List<Scorecard> = [OldScorer.score(game.fixture, events)]
  for at, delivery in game.truth {
    events = with_one_corrected(events, at + 1, delivery)
    cards.push(OldScorer.score(game.fixture, events))
  }

  for difference in differences(game.fixture, game.events) {
    cells = cards.map(card => difference.row.cell(game.fixture, card))
    var shown = difference.old_cell
    for cause in difference.causes {
      :amended(number) = cause else panic("the match's only mistakes were amended")
      expect cells[number - 1] == shown and cells[number] != shown
      shown = cells[number]
    }

    expect shown == difference.new_cell
  }
}

test "a row names the mistakes that change it for good, as they're put right in the order of play" {
  feed = each_feed(seeds: 100)
  steps = model.experiments(feed)
  for compared in compare(commentary.follow(feed).scorer, feed.events) {
    // A step that goes back to an earlier cell undoes those since.
    var cells: List<Text> = [compared.old_cell], causes = List<Cause>()
    for (cause, card) in steps {
      cell = compared.row.cell(feed.fixture, card)
      if cells.find(cell) is some(at) {
        cells.truncate(at + 1)
        causes.truncate(at)
      } else {
        cells.push(cell)
        causes.push(cause)
      }
    }

    expect cells.last() == compared.new_cell
    expect compared.causes == causes
  }
}

test "a feed that's cut short is still explained by its amendments and its impossible delivery" {
  game = invent(each(0..200))
  for difference in differences(game.fixture, game.cut_short()) {
    expect difference.causes.all(cause => cause is :amended(_) | :impossible(_))
  }
}

// The positions of the bowler, the striker and the non-striker, unless the innings is over.
fn on_field(fixture: Fixture, scorecard: Scorecard, innings: Int) -> (Size, Size, Size)? {
  card: InningsCard = scorecard.innings[innings]
  has_won = innings == 1 and card.total > scorecard.innings[0].total
  if has_won or card.wickets + 1 >= card.batters.size or card.balls >= 6 * fixture.overs {
    return none
  }

  (card.bowler, card.striker, card.non_striker)
}

// Expects that the rows which are marked as different are exactly those whose figures differ.
fn expect_every_difference(fixture: Fixture, events: [Event], new_card: Scorecard) {
  old_card = OldScorer.score(fixture, events)
  listed = differences(fixture, events).map(each => each.row)

  for innings in 0..2 {
    (theirs, ours) = (old_card.innings[innings], new_card.innings[innings])
    for at, batter in ours.batters {
      expect listed.has(:figure(innings, :batter(at))) == (batter != theirs.batters[at])
    }

    for at, bowler in ours.bowlers {
      expect listed.has(:figure(innings, :bowler(at))) == (bowler != theirs.bowlers[at])
    }

    for at in 0..=events.size {
      is_different = ours.after_overs.get(at) != theirs.after_overs.get(at)
      expect listed.has(:figure(innings, :after_over(at))) == is_different
    }

    expect listed.has(:figure(innings, :extras)) == (ours.extras != theirs.extras)
    expect listed.has(:figure(innings, :total))
      == ((ours.total, ours.wickets, ours.balls) != (theirs.total, theirs.wickets, theirs.balls))
    expect listed.has(:figure(innings, :on_field))
      == (on_field(fixture, new_card, innings) != on_field(fixture, old_card, innings))
  }
}

test "no figure differs without its row being listed" {
  game = invent(each(0..200), may_miss: each(false, true))
  expect_every_difference(game.fixture, game.events, replay(game.fixture, game.truth).scorecard())
}

test "no figure differs without its row being listed, wherever a muddled feed stops" {
  feed = muddle(each(0..100), may_miss: each(false, true))
  for count in 1..=feed.events.size {
    events = feed.events[..count]
    scorer = scorer_after(feed.fixture, events)
    expect_every_difference(feed.fixture, events, scorer.play.scorecard())
  }
}

test "a chase whose only delivery was made void still shows what the old scorer left of it" {
  wicket = blamed(balls(dots(12), [:out("Pia")]) + amend(13, :void))
  expect wicket.keys() == ["Sana", "On the field"]
  expect wicket.all((_, causes) => causes == [Cause.amended(13)])

  single = blamed(balls([Outcome.runs(4)] + dots(11), [:runs(1)]) + amend(13, :void))
  expect single.keys() == ["On the field"]
}

test "a different bowler and striker are listed, even if their names have 'to' in them" {
  var fixture = small_fixture(2)
  fixture.teams[0].players = ["Minh to Lan", "Bela", "Lan", "Charu"]
  fixture.teams[1].players = ["Anh", "Anh to Minh"]
  fixture.teams[1].bowlers = ["Anh", "Anh to Minh"]

  // Only the old scorer still has the next bowler on, and the next batter on strike.
  entered = balls(dots(5) + [Outcome.out("Minh to Lan"), Outcome.runs(1)])
  events = entered + amend(6, :void) + amend(7, :void)
  listed = differences(fixture, events).map(each => each.row)
  expect listed.has(:figure(0, :on_field))
}

fn feed_text(fixture: Fixture, events: [Event]) -> Text {
  var text = "overs {fixture.overs}\n", innings = 0
  for team in fixture.teams {
    text += "team {team.name}\nplayers {team.players.join(", ")}\n"
    text += "bowlers {team.bowlers.join(", ")}\n"
  }

  for event in events {
    match event.action {
      :ball(delivery) => {
        if delivery.innings > innings { text += "innings 2\n" }
        innings = delivery.innings
        text += "ball {event.number} {feed_words(delivery.outcome)}\n"
      }
      :amend(outcome) => text += "amend {event.number} {feed_words(outcome)}\n"
      :missed(missed) => {
        place = "{missed.placement.name} {missed.neighbor}"
        text += "missed {event.number} {place} {feed_words(missed.delivery.outcome)}\n"
      }
    }
  }

  text
}

fn feed_words(outcome: Outcome) -> Text {
  match outcome {
    :runs(runs) => "runs {runs}"
    :wide(runs) => "wide {runs}"
    :no_ball(runs) => "noball {runs}"
    :out(batter) => "out {batter}"
    :void => "void"
  }
}

// The experiments' events are made here, so they don't come straight from validation.
test "every match that the old scorer is given would pass its validation" {
  feed = muddle(each(0..200), may_miss: each(false, true))
  _ = differences(feed.fixture, feed.events)

  calls = OldScorer.score.calls
  expect not calls.is_empty()
  for call in calls {
    (fixture, events) = (call.args.fixture, call.args.events)
    expect old_scorer.validate(feed_text(fixture, events)) == Feed { fixture, events }
  }
}

// The old scorer shares no code with the new one, and only its patches are at fault.
test "a muddled feed's differences all come from amendments or its impossible delivery" {
  feed = muddle(each(0..200))
  for difference in differences(feed.fixture, feed.events) {
    expect difference.causes.all(cause => cause is :amended(_) | :impossible(_))
  }
}

// An old scorer that gives two extras for a wide, and may start with some.
type GenerousScorer { head_start: Int = 0 }

GenerousScorer is OldScorer {
  forward respellable_parts, validate

  fn score(self, fixture: Fixture, events: [Event]) -> Scorecard {
    scorer = scorer_after(fixture, events)
    var card = scorer.play.scorecard()
    card.innings[0].extras += @head_start
      + scorer.deliveries.count(each => each.outcome is :wide(_))
    card
  }
}

test "a fault in the old scoring is traced to its delivery" with OldScorer = GenerousScorer {} {
  found = blamed(balls([:runs(1), :runs(0), :wide(0), :runs(4)]) + amend(1, :runs(2)))
  expect found.keys() == ["Extras"] and found.get("Extras") == [Cause.scored_differently(3)]
}

test "a delivery that's scored differently is named by its own number"
    with OldScorer = GenerousScorer {} {
  expect blamed(balls(dots(2)) + missed(3, :before, 1, :wide(0))).get("Extras")
    == [Cause.scored_differently(3)]
}

test "the last delivery can be the one that's scored differently"
    with OldScorer = GenerousScorer {} {
  expect blamed(balls([:runs(0), :wide(0)])).get("Extras") == [Cause.scored_differently(2)]
}

test "no delivery is blamed for an earlier fault"
    with OldScorer = GenerousScorer { head_start: 1 } {
  expect blamed(balls(dots(each(0, 2)))).get("Extras") == [Cause.before_play]
}
