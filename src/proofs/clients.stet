// The lemmas that show that `Client.spans` has just the scheduled seconds.
part of clients

proof fn seconds_of_one_flight(client: Client, flight: Flight, hour: Hour, from: Int, to: Int) {
  decreases to - from

  claim client.scheduled_seconds([flight], hour, from, to)
    == if flight.schedule.is_on[hour] {
      range_list(
        max(from, flight.start?.seconds() else from),
        min(to, flight.end?.seconds() else to),
      ).count(second => hour_at(client.clocks, second) == hour)
    } else {
      0
    }

  if from < to { seconds_of_one_flight(client, flight, hour, from, to - 1) }
}

proof fn flights_add_up(
  client: Client,
  campaign: Campaign,
  done: Int,
  hour: Hour,
  from: Int,
  to: Int,
) {
  require 0 <= done < campaign.flights.size
  require every second in from..to { campaign.flights.count(flight => flight.covers(second)) <= 1 }
  decreases to - from

  claim client.scheduled_seconds(campaign.flights[..done + 1], hour, from, to)
    == client.scheduled_seconds(campaign.flights[..done], hour, from, to)
      + client.scheduled_seconds([campaign.flights[done]], hour, from, to)

  if from < to {
    flights_add_up(client, campaign, done, hour, from, to - 1)
    prove every i in 0..done {
      not (campaign.flights[i].covers(to - 1) and campaign.flights[done].covers(to - 1))
    }
  }
}

proof fn spans_show_any_time(
  client: Client,
  campaign: Campaign,
  spans: [Span],
  from: Int,
  to: Int,
) {
  require spans.all(span => span.seconds > 0)
  require every hour: Hour {
    seconds_in(spans, hour) == client.scheduled_seconds(campaign.flights, hour, from, to)
  }

  claim (spans.size > 0) == any second in from..to { client.is_scheduled(campaign.flights, second) }

  prove if spans.size > 0 { seconds_in(spans, spans[0].hour) > 0 }
  prove every second in from..to {
    if client.is_scheduled(campaign.flights, second) { spans.size > 0 }
  } by {
    prove range_list(from, to)[second - from] == second
  }
}
