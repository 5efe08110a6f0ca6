// A commuter's week in a city with three fare zones. One of Monday's journeys is reported late.

import hindsight { Account, Calendar, Pass, Tariff, Use }
import time { Date, TimeOfDay }
import tzdata
import zone { Zone }

type Pounds = Decimal(2)

table Journey | level: Int | pence: Int {
  inner       | 0          | 280
  outer       | 1          | 380
  airport     | 2          | 1250
}

fn fares(city: Zone) -> Tariff {
  calendar = Calendar {
    first: Date { year: 2027, month: 1, day: 1 },
    last: Date { year: 2027, month: 12, day: 31 },
    zone: city,
    day_starts: TimeOfDay { hour: 4, minute: 30, second: 0, ms: 0 },
  }

  Tariff(calendar, [
    Pass { name: "Inner day", price: 700, level: 0, period: :calendar_day },
    Pass { name: "Inner week", price: 2000, level: 0, period: :calendar_week },
    Pass { name: "Outer 7 days", price: 4200, level: 1, period: :rolling_days(7) },
    Pass { name: "Anywhere 24 hours", price: 1800, level: 2, period: :rolling(24h) },
  ])
}

const reports: List<(Text, Journey)> = [
  ("2027-01-04T12:30:00Z", :inner),
  ("2027-01-04T18:00:00Z", :inner),
  ("2027-01-05T08:00:00Z", :inner),
  ("2027-01-04T08:00:00Z", :inner),
  ("2027-01-05T18:00:00Z", :inner),
  ("2027-01-06T08:00:00Z", :inner),
  ("2027-01-06T18:00:00Z", :inner),
  ("2027-01-07T19:00:00Z", :airport),
  ("2027-01-08T17:00:00Z", :airport),
  ("2027-01-09T10:00:00Z", :inner),
  ("2027-01-09T15:00:00Z", :inner),
  ("2027-01-10T11:00:00Z", :outer),
]

fn pounds(pence: Int) -> Text { Pounds.units(pence).text().pad_start(6) }

fn main() {
  city = tzdata.load("Europe/London") else panic("tzdata has London")
  var account = Account(fares(city))

  Console.print("Journey            Charge  Correction  Passes assumed")
  for (stamp, journey) in reports {
    at = time.parse(stamp) else panic("each report has a valid time")
    receipt = account.record(Use { at, level: journey.level, rate: journey.pence })

    label = "{city.format("%a %H:%M", at)} {journey.name.pad_end(7)}"
    names = receipt.passes().map(pass => pass.name).join(", ")
    row = "{label}  {pounds(receipt.charge)}      {pounds(receipt.correction)}  {names}"
    Console.print(row.trim_end())
  }

  Console.print(
    "Paid {pounds(account.total()).trim()}, against {pounds(account.single_total).trim()} in singles."
  )
}
