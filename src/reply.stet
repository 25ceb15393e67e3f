// Writes the text of a reply.
import ./advice { Better, Outcome, Plan }
import ./boat { Name }
import ./choice { Change }
import ./compass { Steering }
import ./locker { Locker, Refusal }
import ./recent_wind { SampleTime }
import ./request { Invalid }
import ./steady { SteadyAdvice }
import ./target { TargetAdvice }
import ./units { WindAngle }
import ./wind { TrueWind }

pub fn ok(id: Str, body: Str) -> Text { "OK {id} {body}\n" }

pub fn invalid(problem: Invalid) -> Text {
  match problem {
    :unknown_field => "unknown_field"
    :repeated(field) => "repeated_field field={field.name}"
    :missing(field) => "missing_field field={field.name}"
    :bad(field) => "bad_value field={field.name}"
  }
}

pub fn refusal(reason: Refusal) -> Text {
  match reason {
    :unknown_sail => "unknown_sail"
    :unknown_combination => "unknown_combination"
    :stale(revision) => "stale rev={revision}"
    :unsaved_damage => "unsaved_damage"
  }
}

pub fn locker_fields(saved: Locker, unsaved: [Name]) -> Text {
  hoisted: Text = if saved.hoisted is some(name) { name } else { "" }
  "rev={saved.revision} hoisted={hoisted} damaged={saved.damaged.join(",")}{unsaved_field(unsaved)}"
}

pub fn sample_fields(time: SampleTime, unsaved: [Name]) -> Text {
  "t={time}{unsaved_field(unsaved)}"
}

pub fn target_fields(revision: Int, given: TargetAdvice, unsaved: [Name]) -> Text {
  outcome = outcome_fields(given.outcome)
  "rev={revision} {wind_fields(given.wind)} {outcome}{unsaved_field(unsaved)}"
}

pub fn steady_fields(revision: Int, given: SteadyAdvice, unsaved: [Name]) -> Text {
  winds = "{wind_fields(given.wind)} gust={given.gust} history={given.history}"
  "rev={revision} {winds} {outcome_fields(given.outcome)}{unsaved_field(unsaved)}"
}

fn outcome_fields(outcome: Outcome) -> Text {
  match outcome {
    :sail(plan) => plan_fields(plan)
    :no_safe_sails => "course=no_safe_sails"
    :becalmed => "course=becalmed"
  }
}

fn unsaved_field(sails: [Name]) -> Text {
  if sails.is_empty() { "" } else { " unsaved={sails.join(",")}" }
}

fn wind_fields(true_wind: TrueWind) -> Text {
  "twa={angle_text(true_wind.angle)} tws={true_wind.speed} twd={true_wind.direction.zero_pad(3)}"
}

fn plan_fields(plan: Plan) -> Text {
  route = match plan.route {
    :straight(leg) => "straight {steering_fields(leg)}"
    :unreachable(leg) => "unreachable {steering_fields(leg)}"
    :zigzag(legs) => {
      second = steering_fields(legs.second, prefix: "next_")
      "zigzag {steering_fields(legs.first)} share={legs.share} {second}"
    }
  }

  sails = "sails={plan.combination} {change_fields(plan.change)}{better_fields(plan.better)}"
  "course={route} made_good={plan.made_good} {sails}"
}

fn steering_fields(leg: Steering, prefix: Str = "") -> Text {
  heading = leg.heading.zero_pad(3)
  "{prefix}steer={heading} {prefix}angle={angle_text(leg.angle)} {prefix}target={leg.target}"
}

fn change_fields(change: Change) -> Text {
  match change {
    :no => "change=no"
    :pays(saves) => "change=pays{saves_field(saves)}"
    :needed(reason) => "change=needed reason={reason.name}"
  }
}

fn better_fields(better: Better?) -> Text {
  if better is some(other) { " better={other.combination}{saves_field(other.saves)}" } else { "" }
}

fn saves_field(saves: Int?) -> Text {
  if saves is some(seconds) { " saves={seconds}" } else { "" }
}

fn angle_text(angle: WindAngle) -> Text { "{angle.degrees}{angle.side.letter}" }
