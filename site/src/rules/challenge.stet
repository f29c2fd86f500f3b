// What the page sets before the player, whether it's one of the nine or an own lizard.
import ./card { Card }
import ./level { Allowance, Level, cuts_for }
import ./lizard { Lizard }
import ./silhouette { Silhouette }
import ./trial { Cut }

// A star takes a stack as short as `cards`.
pub data Solution { cards: List<Card>, hint: Text }

// `given` is the stack that Start over brings back. A made lizard has no solution until it's won.
pub data Challenge {
  id: Text,
  name: Text,
  story: Text,
  silhouette: Silhouette,
  allowance: Allowance,
  cuts: List<Cut>,
  given: List<Card>,
  solution: Solution?,
}

pub fn Challenge.of_level(level: Level) -> Challenge {
  // Its trial is the one that the level's record goes by.
  claim result.silhouette == level.silhouette and result.cuts == level.cuts()
  claim result.allowance == level.allowance

  Challenge {
    id: level.id,
    name: level.name,
    story: level.story,
    silhouette: level.silhouette,
    allowance: level.allowance,
    cuts: level.cuts(),
    given: level.given,
    solution: Solution { cards: level.solution, hint: level.hint },
  }
}

pub fn Challenge.of_lizard(id: Str, lizard: Lizard) -> Challenge {
  // Its trial is the one that the lizard's medal goes by.
  claim result.silhouette == lizard.design.drawing.silhouette()
  claim result.cuts == cuts_for(result.silhouette, lizard.design.injuries)
  claim result.allowance == lizard.design.allowance

  design = lizard.design
  silhouette = design.drawing.silhouette()
  Challenge {
    id,
    name: design.name,
    story: if lizard.is_received() {
      "This one came by a link. Its maker has solved it, so it can be done."
    } else {
      "You drew this one. Your shortest winning stack is its solution, and sets its star."
    },
    silhouette,
    allowance: design.allowance,
    cuts: cuts_for(silhouette, design.injuries),
    given: [],
    solution: solution_of(lizard),
  }
}

fn solution_of(lizard: Lizard) -> Solution? {
  cards = try lizard.solution()

  // No lizard grows without cards, but an edited save may say that one did.
  if cards.is_empty() { return none }
  Solution { cards, hint: "It has been solved with {cards.size.with_noun("card", "cards")}." }
}

pub fn Challenge.par(self) -> Size? { @solution?.cards.size }
