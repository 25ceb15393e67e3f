// Writes the part of a reply that follows its first word and the request's id.
import ./request { Invalid }
import ./units { WindAngle }
import ./wind { TrueWind }

pub fn invalid(problem: Invalid) -> Text {
  match problem {
    :unknown_field => "unknown_field"
    :repeated(name) => "repeated_field field={name}"
    :missing(name) => "missing_field field={name}"
    :bad(name) => "bad_value field={name}"
  }
}

pub fn wind_fields(true_wind: TrueWind) -> Text {
  "twa={angle_text(true_wind.angle)} tws={true_wind.speed} twd={true_wind.direction.zero_pad(3)}"
}

fn angle_text(angle: WindAngle) -> Text { "{angle.degrees}{angle.side.letter}" }
