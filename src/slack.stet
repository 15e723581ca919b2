// How much longer the critical path may get.
import ./dag { max_time }

// It's written as "10%" of the path before merging, or as "5000" nanoseconds.
pub data Slack { amount: Int, is_percent: Bool } where amount >= 0

pub const usual_slack = Slack { amount: 10, is_percent: true }

pub Slack is Shown {
  fn text(self) -> Text {
    if @is_percent { "{@amount}%" } else { "{@amount}" }
  }
}

pub Slack is FromText {
  misfit = "must be a whole percentage such as 10%, or a whole number of nanoseconds"

  fn read(text: Str) -> Slack? {
    Slack { amount: try text.trim_suffix("%").parse_digits(10), is_percent: text.ends_with("%") }
  }
}

// The longest that the critical path may become, or none if the slack is over `max_time`.
pub fn Slack.limit(self, path: Int) -> Int? {
  require 0 <= path <= 2 * max_time
  claim if result is some(limit) {
    if @is_percent {
      100 * limit <= (100 + @amount) * path < 100 * (limit + 1)
    } else {
      limit == path + @amount
    }
  }

  claim (result is none)
    == if @is_percent { path * @amount >= 100 * (max_time + 1) } else { @amount > max_time }

  // The steps on their own always meet the limit.
  claim if result is some(limit) { limit >= path }

  extra = if @is_percent { i128(path) * @amount / 100 } else { i128(@amount) }
  if extra <= max_time { path + Int(extra) } else { none }
}
