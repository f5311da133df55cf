// Puts what a draft does to a customer into words, for a check, a refusal or an order.
import ./impacts { Effect, Impact }

pub fn describe(impact: Impact) -> Text {
  was: Text = if impact.before is some(level) { ", was {level} dBm" } else { "" }
  now: Text = if impact.after is some(level) { " ({level} dBm{was})" } else { "" }
  "{impact.home} {phrase(impact.effect)}{now}"
}

table phrase(effect: Effect) -> Str {
  :connected    => "is connected"
  :new_level    => "has a new level"
  :interrupted  => "is down during the work"
  :too_weak     => "is left too weak"
  :too_strong   => "is left too strong"
  :disconnected => "is disconnected"
  :left_dark    => "is left dark"
}
