// What the page says about a moment of a trial.
import ./film { Frame }
import ./silhouette { Silhouette }
import ./stage { patience }
import ./trial { Cut }

pub fn verdict(frame: Frame, silhouette: Silhouette, cuts: [Cut]) -> Text {
  wound = cuts.get(frame.stage - 1)?.name
  match (frame.outcome, wound) {
    (none, none) => if frame.generation == 0 { "One living cell." } else { "Growing…" }
    (none, some(name)) => if frame.generation == 0 {
      "Snip! It has lost its {name}."
    } else {
      "Healing…"
    }
    (some(:whole), none) => "That's the shape, and it holds still. But can it heal?"
    (some(:whole), some(name)) => "The {name} grew back, cell for cell."
    (some(:misshapen), none) => "It stopped growing with {faults(frame, silhouette)}."
    (some(:misshapen), some(name)) => "The {name} didn't heal: {faults(frame, silhouette)}."
    (some(:looping), _) => "It never holds still. The same generations come round forever."
    (some(:out_of_time), _) => "It's still changing after {patience} generations."
  }
}

fn faults(frame: Frame, silhouette: Silhouette) -> Text {
  missing = silhouette.count(frame.dish, :missing)
  extra = silhouette.count(frame.dish, :extra)
  var phrases = List<Text>()
  if missing > 0 { phrases.push("{missing.with_noun("cell", "cells")} missing") }
  if extra > 0 {
    phrases.push("{extra.with_noun("cell", "cells")} outside the shape")
  }

  phrases.join(" and ")
}
