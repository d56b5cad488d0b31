// Chooses the images to download ahead of the reader.

must only panic explicitly

import ./files { Files }
import ./forecast { Forecast }
import ./page { Quality }

pub data Wish { strip: Size, quality: Quality }

// Returns the most urgent first. A blank strip is worse than a rough one, so every rough image
// comes before any sharp one.
pub fn choose(forecast: Forecast, files: Files, now: Duration) -> List<Wish> {
  var rough = List<Wish>(), sharp = List<Wish>()
  for guess in forecast.guesses() {
    strip = guess.strip
    quality = files.next_to_fetch(strip, forecast.motion.goal(), now) else continue
    match quality {
      :rough => rough.push(Wish { strip, quality })
      :sharp => sharp.push(Wish { strip, quality })
    }
  }

  rough + sharp
}
