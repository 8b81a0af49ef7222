// The bands that scores fall into.
import unicode { name_key }

// The limit is far above any scale in use, and keeps every sum of points from overflowing.
pub type Points = Int where 0 <= it <= 1_000_000

pub data Band { name: Text, min_score: Points }

// Bands are listed from the lowest, which is what "cold" means, to the highest.
pub type Bands = List<Band>
  where it.size >= 2 and it[0].min_score == 0, "needs two or more bands, starting with min_score 0",
    every higher in 0..it.size {
      every lower in 0..higher { it[lower].min_score < it[higher].min_score }
    }, "min_score must rise from each band to the next",
    every band in it { not name_key(band.name).is_empty() }, "a band needs a name",
    has_distinct_names(it), "two bands have the same name"

// A reader would take "Cold" for "cold", so case and outer spaces don't tell two bands apart.
fn has_distinct_names(bands: [Band]) -> Bool {
  claim result == bands.all_distinct(band => name_key(band.name))

  Map.of(bands, band => (name_key(band.name), ())).size == bands.size
}

// Returns the `min_score` of the band with this name, ignoring case and outer spaces.
pub fn start_of(bands: Bands, name: Str) -> Points? {
  claim every band in bands {
    if name_key(band.name) == name_key(name) { result == band.min_score }
  }

  claim (result is not none) == bands.any(band => name_key(band.name) == name_key(name))

  key = name_key(name)
  bands.first_where(band => name_key(band.name) == key)?.min_score
}

// Returns the position of the highest band that the score reaches.
pub fn level_of(bands: Bands, score: Int) -> Size {
  require score >= 0

  claim result < bands.size
  claim every level, band in bands { (level <= result) == (band.min_score <= score) }

  bands.find_last_where(band => band.min_score <= score) else panic("the lowest band starts at 0")
}
