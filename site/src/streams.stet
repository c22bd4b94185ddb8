// A tundra's luck comes in numbered streams. Saved games rely on these numbers.

// This is far more than a winter can have draws.
const streams_per_year = 1000

// The offers are settled before the game begins, so they have a stream from before the first year.
pub const offers_stream = 0

// Each draw has its own stream, so one winter's luck doesn't depend on how long the last one was.
pub fn draw_stream(year: Int, earlier_draws: Size) -> Int {
  // The offers share no luck with any draw.
  claim if year >= 1 { result != offers_stream }

  year * streams_per_year + earlier_draws
}
