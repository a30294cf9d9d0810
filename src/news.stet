// Puts what a move did, and what a hint found, into words.
import ./delve
import ./hints { Goal }
import ./page { Page, Refusal, Report }
import ./traces

pub fn after_move(before: Page, report: Report, page: Page) -> Text {
  if page.outcome is not :walking { return of_outcome(page) }

  ground = page.ground(page.pilgrim)
  match report {
    :refused(refusal) => refusal_text(page, refusal)
    :used_door => "She steps through the door, and out of its twin."
    :scraped => scrape_text(before, page)
    :walked if ground is some(:river(_)) => "The river carries her as far as it's exposed."
    :walked if ground is some(:door(_)) => shut_door_text(page)
    :walked | :waited | :faced => ""
  }
}

pub fn of_outcome(page: Page) -> Text {
  match page.outcome {
    :walking => ""
    :arrived => {
      spare = page.scrapes_left.with_noun("scrape", "scrapes")
      "She kneels at the shrine, with {spare} to spare."
    }
    :torn => "The knife goes through. There's a hole in the page, and it's spoiled."
    :caught => "The {page.age_underfoot().beast} has her."
  }
}

fn refusal_text(page: Page, refusal: Refusal) -> Text {
  match refusal {
    :page_over => "This page is over."
    :edge => "The parchment ends here."
    :blocked(terrain) if page.ahead() is some(spot) and page.age_at(spot) == :giants =>
      "She can't cross the {terrain.noun()}, and there's nothing beneath it."
    :blocked(terrain) => "She can't cross the {terrain.noun()}. It may not always have been there."
    :upstream => "The current is against her."
    :beast_there => "She dares not touch the beast."
    :no_scrapes_left => "Her knife is blunt: there are no scrapes left."
  }
}

pub fn of_refused_delve(page: Page, refusal: delve.Refusal) -> Text {
  match refusal {
    :no_map_held => "Hold a map to the light first, with 1, 2 or 3."
    :cannot_scrape(reason) => refusal_text(page, reason)
    :not_beneath(age) => "The {age.title}' map isn't under that cell."
    :too_few_scrapes(needed) => "That takes {needed} scrapes, and she has {page.scrapes_left}."
  }
}

// The twin of the door that she's on may be covered, or else drawn over or scraped away.
fn shut_door_text(page: Page) -> Text {
  age = page.age_underfoot()
  if page.parchment.twin_of(age, page.pilgrim) is some(twin) and page.wear.at(twin) < Int(age) {
    "This door is shut, since its twin isn't exposed."
  } else {
    "This door is shut for good, since its twin is gone."
  }
}

fn scrape_text(before: Page, page: Page) -> Text {
  spot = before.ahead() else panic("she scraped a cell")
  age = page.age_at(spot) else panic("the page isn't torn")
  var text = "She uncovers the {age.title}' {page.parchment.terrain(age, spot).noun()}."
  if traces.sleeper(before, age, spot) is not none {
    text.add(" A {age.beast} wakes!")
  } else if page.has_awake_beast(spot) {
    text.add(" A {age.beast} springs onto it!")
  }

  if page.pilgrim != before.pilgrim { text.add(" The river flows again, and takes her with it.") }
  if age is :giants { text.add(" That's the last layer.") }
  text
}

pub const way_found =
  "The shrine can still be reached.\nAnother p lights the next cell to head for."

pub fn no_way(is_certain: Bool, count: Size) -> Text {
  answer = if is_certain {
    "This page can't be won from here."
  } else {
    "No way is known from here."
  }

  (moves, them) = if count == 1 { ("move", "it") } else { ("moves", "them") }
  "{answer} Take back {count} {moves}.\nAnother p takes {them} back."
}

pub fn of_goal(page: Page, goal: Goal, would_be_caught: Bool) -> Text {
  :scrape(spot, age) = goal else return "No more scraping is needed."
  ground = page.parchment.terrain(age, spot)
  var text = "Scrape the lit cell down to the {age.title}' {ground.noun()}."
  if would_be_caught {
    text.add("\nDoing it all right now would get her caught. Another p shows how.")
  }

  text
}
