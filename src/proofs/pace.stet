// The lemmas that show that weighing spans is the same as weighing each scheduled second.
part of pace

pub proof fn spans_weigh_the_same(
  client: Client,
  campaign: Campaign,
  rhythm: Rhythm,
  spans: [Span],
  start: Moment,
  end: Moment,
) {
  require every hour: Hour {
    seconds_in(spans, hour)
      == client.scheduled_seconds(campaign.flights, hour, start.seconds(), end.seconds())
  }

  claim weight_of(rhythm, spans) == weight_between(client, campaign, rhythm, start, end)

  first_hours_weigh_the_same(
    client,
    campaign,
    rhythm,
    spans,
    seconds_between(start, end),
    hours_in_week,
  )
}

proof fn first_hours_weigh_the_same(
  client: Client,
  campaign: Campaign,
  rhythm: Rhythm,
  spans: [Span],
  seconds: [Int],
  hours: Int,
) {
  require 0 <= hours <= hours_in_week
  require every hour: Hour {
    seconds_in(spans, hour) == seconds.count(
      second => hour_at(client.clocks, second) == hour
        and client.is_scheduled(campaign.flights, second)
    )
  }

  decreases hours

  claim spans.sum(span => if span.hour < hours {
    rhythm.weights[span.hour] * span.seconds
  } else {
    0
  })
    == seconds.sum(second => if hour_at(client.clocks, second) < hours {
      weight_at(client, campaign, rhythm, second)
    } else {
      0
    })

  if hours > 0 {
    first_hours_weigh_the_same(client, campaign, rhythm, spans, seconds, hours - 1)
    next_hour_of_spans(rhythm, spans, hours - 1)
    next_hour_of_seconds(client, campaign, rhythm, seconds, hours - 1)
  }
}

proof fn next_hour_of_spans(rhythm: Rhythm, spans: [Span], hour: Hour) {
  claim spans.sum(span => if span.hour < hour + 1 {
    rhythm.weights[span.hour] * span.seconds
  } else {
    0
  })
    == spans.sum(span => if span.hour < hour {
      rhythm.weights[span.hour] * span.seconds
    } else {
      0
    }) + rhythm.weights[hour] * seconds_in(spans, hour)

  if spans.size > 0 { next_hour_of_spans(rhythm, spans[..spans.size - 1], hour) }
}

proof fn next_hour_of_seconds(
  client: Client,
  campaign: Campaign,
  rhythm: Rhythm,
  seconds: [Int],
  hour: Hour,
) {
  claim seconds.sum(second => if hour_at(client.clocks, second) < hour + 1 {
    weight_at(client, campaign, rhythm, second)
  } else {
    0
  })
    == seconds.sum(second => if hour_at(client.clocks, second) < hour {
      weight_at(client, campaign, rhythm, second)
    } else {
      0
    })
      + rhythm.weights[hour] * seconds.count(
        second => hour_at(client.clocks, second) == hour
          and client.is_scheduled(campaign.flights, second)
      )

  if seconds.size > 0 {
    next_hour_of_seconds(client, campaign, rhythm, seconds[..seconds.size - 1], hour)
  }
}
