// Tries a slide on a copy of the counter, to see who would be tipped for it.
import ./counter { Counter }
import ./customer { serve, tips }
import ./sundae { Clerk, Sundae }

pub data Trial {
  lead: Int,         // What the glass's owner gains on the rival in the serving after the slide.
  counter: Counter,  // As that serving leaves it.
}

pub fn try_slide(take counter: Counter, sundae: Sundae, distance: Size) -> Trial {
  _ = counter.slide(sundae, distance)
  lead = lead_from_serving(edit counter, sundae.owner)
  Trial { lead, counter }
}

// Serves the customers once, and returns how much more they tip this clerk than the rival.
pub fn lead_from_serving(edit counter: Counter, clerk: Clerk) -> Int {
  bites = serve(edit counter)
  tips(bites, clerk) - tips(bites, clerk.rival())
}
