// What each page of a book asks of the player. The first six each bring in something new.
import ./parchment { Age }
import ./route { Crossing, Feature }

pub data Chapter {
  title: Text,
  opening: Text,
  // These come in a different order on each seed.
  crossings: List<Crossing>,
  // The allowance is the route's cost and this many more.
  spare_scrapes: Size,
  // The most beasts that sleep beside the route.
  sleepers: Size = 0,
}

pub const page_count = 7
pub type PageNumber = Int where 1 <= it <= page_count

pub fn chapter(number: PageNumber) -> Chapter { chapters[number - 1] }

fn via(feature: Feature, age: Age) -> Crossing { Crossing { feature, age } }

const chapters: List<Chapter> = [
  Chapter {
    title: "The Lost Orchard",
    opening: "Lead her east to the shrine. Where the way is shut, older ground may lie beneath: "
      + "press 1, 2 or 3 to study it, and Space to scrape down to it.",
    crossings: [via(:orchard, :kings), via(:road, :kings), via(:orchard, :monks)],
    spare_scrapes: 6,
  },
  Chapter {
    title: "The Buried River",
    opening: "A river carries her as far as it's exposed. Where newer ink dams it, scrape it free.",
    crossings: [via(:river, :kings), via(:road, :monks), via(:orchard, :kings)],
    spare_scrapes: 5,
  },
  Chapter {
    title: "The Prison Door",
    opening: "A door leads to its twin, once both are exposed. Look for one under the ink.",
    crossings: [via(:door, :monks), via(:river, :giants), via(:road, :kings)],
    spare_scrapes: 4,
  },
  Chapter {
    title: "The Lion's Meadow",
    opening: "A beast hunts only on exposed ground of its own age. It crouches (!) for a turn, "
      + "and springs one cell in the next, always towards her.",
    crossings: [via(:lair, :kings), via(:road, :giants), via(:door, :kings), via(:orchard, :monks)],
    spare_scrapes: 4,
    sleepers: 2,
  },
  Chapter {
    title: "The Sleeper",
    opening: "A covered beast sleeps. If she has to wake one, leave her room to run around it.",
    crossings: [via(:den, :monks), via(:river, :kings), via(:door, :giants), via(:road, :kings)],
    spare_scrapes: 3,
    sleepers: 3,
  },
  Chapter {
    title: "The Surveyors' Hound",
    opening: "This beast has the run of the newest map. One scrape makes ground that it can't tread.",
    crossings: [
      via(:lair, :surveyors),
      via(:den, :kings),
      via(:river, :monks),
      via(:road, :giants),
      via(:orchard, :kings),
    ],
    spare_scrapes: 2,
    sleepers: 4,
  },
  Chapter {
    title: "The Last Leaf",
    opening: "Beyond this shrine the parchment ends. There's one scrape to spare.",
    crossings: [
      via(:den, :giants),
      via(:lair, :monks),
      via(:river, :kings),
      via(:door, :monks),
      via(:road, :kings),
      via(:orchard, :monks),
    ],
    spare_scrapes: 1,
    sleepers: 5,
  },
]
