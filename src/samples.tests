// Farms and outlooks for the tests of routes and verdicts.
import ./farm { Bed, Caution, DriveMinutes, Farm, Name }
import ./forecast { Outlook, Projection, Temperature }

// Beds along one road. The first is 10 minutes from home, each is 10 from the next, and each pump
// takes 5.
pub fn row_of_beds(count: Size) -> Farm {
  beds = List.filled_by(count, bed => Bed { name: Name("bed{bed}"), limit: 29.5, pump_minutes: 5 })
  drives = List.filled_by(count + 1, place => {
    from = if place == count { -1 } else { place }
    List.filled_by(count, bed => DriveMinutes(10 * (bed - from).abs()))
  })

  Farm { beds, drives, round: [], caution: Caution {} }
}

pub fn freezes_in(minutes_left: Size, temperature: Temperature = 33) -> Outlook {
  :projected(Projection { temperature, low: temperature, minutes_left })
}

pub const stale: Outlook = :unknown(:stale)
