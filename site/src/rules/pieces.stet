// What a setup is made of, piece by piece, as the scaffolder would unload it. Only proofs use this.
// It shares no code with `Setup.needs`, which is proved to count the same.
import ./kit { Part }
import ./setup { Setup }
import ./tower { Bay }

// From the bottom up.
pub spec fn frames_in_a_leg(setup: Setup) -> [Part] {
  range_list(0, setup.tall_lifts).map(_ => Part.tall_frame)
    + range_list(0, setup.short_lifts).map(_ => Part.short_frame)
}

pub spec fn height_of(frame: Part) -> Int {
  if frame == :tall_frame { 200 } else { 100 }
}

pub spec fn stack_height(setup: Setup) -> Int {
  claim result == setup.tall_lifts * 200 + setup.short_lifts * 100

  frames_in_a_leg(setup).sum(height_of)
}

spec fn pieces_of_a_leg(setup: Setup) -> [Part] {
  opaque

  [Part.jack, Part.jack] + frames_in_a_leg(setup)
}

// A brace beside each frame of a leg, and a platform with its guardrail on each chosen rung.
spec fn pieces_of_a_bay(setup: Setup, bay: Bay) -> [Part] {
  opaque

  (brace, platform, rail) = match bay.span {
    :long => (Part.long_brace, Part.long_platform, Part.long_rail)
    :short => (Part.short_brace, Part.short_platform, Part.short_rail)
  }

  frames_in_a_leg(setup).map(_ => brace) + bay.rungs.map(_ => platform) + bay.rungs.map(_ => rail)
}

// There's a leg at the left end, and another after each bay.
pub spec fn pieces_of(setup: Setup) -> [Part] {
  pieces_of_a_leg(setup)
    + setup.tower.bays.flat_map(bay => pieces_of_a_bay(setup, bay) + pieces_of_a_leg(setup))
}

pub spec fn count_in(setup: Setup, part: Part) -> Int {
  pieces_of(setup).count(piece => piece == part)
}

// The rest works out those counts.

proof fn count_a_leg(setup: Setup, part: Part) {
  claim pieces_of_a_leg(setup).count(piece => piece == part) == match part {
    :tall_frame => setup.tall_lifts
    :short_frame => setup.short_lifts
    :jack => 2
    else => 0
  }
}

proof fn count_a_bay(setup: Setup, bay: Bay, part: Part) {
  claim pieces_of_a_bay(setup, bay).count(piece => piece == part) == match (bay.span, part) {
    (:long, :long_brace) | (:short, :short_brace) => setup.tall_lifts + setup.short_lifts
    (:long, :long_platform | :long_rail) | (:short, :short_platform | :short_rail) => bay.rungs.size
    else => 0
  }
}

pub proof fn count_all(setup: Setup, part: Part) {
  spec bays = setup.tower.bays
  spec lifts = setup.tall_lifts + setup.short_lifts
  claim count_in(setup, part) == match part {
    :tall_frame => (bays.size + 1) * setup.tall_lifts
    :short_frame => (bays.size + 1) * setup.short_lifts
    :jack => (bays.size + 1) * 2
    :long_brace => bays.count(bay => bay.span == :long) * lifts
    :short_brace => bays.count(bay => bay.span == :short) * lifts
    :long_platform | :long_rail =>
      bays.sum(bay => if bay.span == :long { bay.rungs.size } else { 0 })
    :short_platform | :short_rail =>
      bays.sum(bay => if bay.span == :short { bay.rungs.size } else { 0 })
  }

  count_a_leg(setup, part)
  count_a_bay(setup, bays[0], part)
  if bays.size > 1 { count_a_bay(setup, bays[1], part) }
  if bays.size > 2 { count_a_bay(setup, bays[2], part) }
  prove count_in(setup, part)
      == (bays.size + 1) * pieces_of_a_leg(setup).count(piece => piece == part)
        + bays.sum(bay => pieces_of_a_bay(setup, bay).count(piece => piece == part)) by {
    count_the_bays(setup, bays, part)
  }
}

proof fn count_the_bays(setup: Setup, bays: [Bay], part: Part) {
  claim bays
      .flat_map(bay => pieces_of_a_bay(setup, bay) + pieces_of_a_leg(setup))
      .count(piece => piece == part)
    == bays.size * pieces_of_a_leg(setup).count(piece => piece == part)
      + bays.sum(bay => pieces_of_a_bay(setup, bay).count(piece => piece == part))

  if bays.size > 0 { count_the_bays(setup, bays[..bays.size - 1], part) }
}
