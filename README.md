# The Scraped Map

A terminal game about walking a map that's drawn over three older maps. SPEC.md describes it.
