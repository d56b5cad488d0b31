// Lemmas about the estimates, which hold whatever the reader's speed is taken to be.

part of forecast

proof fn nearer_is_sooner(forecast: Forecast, near: Size, far: Size) {
  require forecast.view.height > 0
  require forecast.visible.end <= near <= far < forecast.page.strips.size
    or far <= near < forecast.visible.first
  claim forecast.due(near) <= forecast.due(far)

  strips_are_in_order(forecast.page.strips, forecast.page.strips.size)
  prove 0 <= forecast.page.rows_to(near, forecast.view) <= forecast.page.rows_to(far, forecast.view)
  farther_is_later(
    forecast.page.gap(near, forecast.view),
    forecast.page.gap(far, forecast.view),
    forecast.view.height,
    forecast.motion,
    forecast.is_ahead(near),
  )
}

proof fn farther_is_later(near: F64, far: F64, height: u32, motion: Motion, is_ahead: Bool) {
  require 0.0 <= near <= far <= 1e19, height > 0
  claim seconds_to_cross(near, height, motion, is_ahead)
    <= seconds_to_cross(far, height, motion, is_ahead)

  prove 0.0 <= (near + 1.0) / F64(height) <= (far + 1.0) / F64(height) <= 1e20

  speed = motion.speed().max_ignoring_nan(outlook(motion.mode()).least_speed)
  longer_takes_longer((near + 1.0) / F64(height), (far + 1.0) / F64(height), speed)
}

proof fn longer_takes_longer(short: F64, long: F64, speed: F64) {
  require 0.0 <= short <= long <= 1e20, speed >= 0.25
  claim short / speed <= long / speed
}

proof fn near_is_soon(gap: Int, height: u32, motion: Motion) {
  require 0 <= gap, (if motion.mode() == :skimming { 2 } else { 1 }) * (gap + 1) < 3 * height
  claim seconds_to_cross(F64(gap), height, motion, true) <= outlook(motion.mode()).horizon_seconds

  screens = (F64(gap) + 1.0) / F64(height)
  speed = motion.speed().max_ignoring_nan(outlook(motion.mode()).least_speed)
  prove 0.0 <= screens <= 3.0
  match motion.mode() {
    :reading => {
      prove speed >= 0.25
      prove screens / speed <= 12.0
    }
    :looking_back => {
      prove speed >= 0.5
      prove screens / speed <= 6.0
    }
    :skimming => {
      prove screens <= 1.5 and speed >= 0.5
      prove screens / speed <= 3.0
    }
  }
}
