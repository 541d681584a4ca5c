// When a server should be posting, and how much it can serve. The roster has one for each server.
import json { Json }
import ./minutes { Minutes, Run, minute_of }

const year_2000 = Moment.from_seconds(946_684_800)

pub type MinuteStart = Moment
  where it >= year_2000 and it == it.round_down(1m),
    "must be the start of a minute, from the year 2000 on"

// With no `to`, it has no end.
pub data Span { from: MinuteStart, to: MinuteStart? }
  where if to is some(end) { from < end } else { true }, "must end later than it starts"

pub Span is Json { writes_null = true }

pub type Spans = List<Span>
  where 1 <= it.size <= 100 and are_in_order(it),
    "must have 1 to 100 spans, each of which has ended by the start of the next"

fn are_in_order(spans: [Span]) -> Bool {
  every at in 1..spans.size { spans[at - 1].to is some(end) and end <= spans[at].from }
}

pub type PerMinute = Int where 1 <= it <= 10_000_000

pub data Duty { max_per_minute: PerMinute, spans: Spans }

pub spec fn Span.has(self, minute: Int) -> Bool {
  minute_of(@from) <= minute and if @to is some(end) { minute < minute_of(end) } else { true }
}

pub spec fn Duty.has(self, minute: Int) -> Bool {
  any span in @spans { span.has(minute) }
}

pub fn Duty.minutes_in(self, asked: Run) -> Minutes {
  claim every minute: Int { result.has(minute) == (asked.has(minute) and @has(minute)) }

  var on_duty = Minutes.empty()
  for at, span in @spans {
    invariant every minute: Int {
      on_duty.has(minute) == (asked.has(minute) and any done in @spans[..at] { done.has(minute) })
    }

    to = if span.to is some(end) { minute_of(end) } else { asked.to }
    on_duty.add(Run { from: minute_of(span.from), to }.within(asked))
  }

  on_duty
}
