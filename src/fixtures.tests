// Values that several modules' tests need.
import time
import tzdata
import zone { Zone }
import ./clients { Client }

// A time in UTC, such as "2027-01-04 09:00". That day is a Monday.
pub fn utc(text: Str) -> Moment {
  time.parse("{text.replace(" ", "T")}:00Z") else panic("that isn't a time")
}

pub fn zone_named(name: Str) -> Zone { tzdata.load(name) else panic("that isn't a zone") }

// A client in UTC, with 1,400.00 to spend in the two weeks from Monday the 4th. Each row describes
// a campaign as campaigns.csv does, from its name to its last day.
pub fn acme(campaign_rows: [Str]) -> Client {
  listed = clients.parse(
    "client,budget,first_day,last_day,time_zone\nAcme,1400,2027-01-04,2027-01-17,UTC\n",
    "client,campaign,share,schedule,first_day,last_day\n"
      + campaign_rows.map(row => "Acme,{row}\n").join(""),
  )
  listed["Acme"]
}
