// Why what's proved of an Excess holds of the beds that it was made from.
part of reduction

spec fn describes(over: Excess, beds: [BedExposure], limit: Amount) -> Bool {
  opaque
  (every bed in beds {
    every weather: Weather {
      is_within(bed.total.during(weather), limit)
        or any row in over.rows { row == burdens(bed.contributions.during(weather), limit) }
    }
  })
    and every row in over.rows {
      any bed in beds {
        (not is_within(bed.total.dry, limit) and row == burdens(bed.contributions.dry, limit))
          or (not is_within(bed.total.wet, limit) and row == burdens(bed.contributions.wet, limit))
      }
    }
}

proof fn removing_meets_limit(over: Excess, beds: [BedExposure], cuts: [Cut], limit: Amount) {
  require describes(over, beds, limit)
  claim meets_limit(beds, cuts, limit) == over.is_removed_by(cuts)
}

proof fn tight_is_needed(
  source: Int,
  over: Excess,
  beds: [BedExposure],
  cuts: [Cut],
  limit: Amount,
) {
  require describes(over, beds, limit), over.is_removed_by(cuts)
  claim every row in over.rows {
    if is_tight(source, cuts, row) { is_needed(source, beds, cuts, limit) }
  }

  removing_meets_limit(over, beds, cuts, limit)
  prove every bed in beds {
    every weather: Weather {
      parts = bed.contributions.during(weather)
      if not is_within(bed.total.during(weather), limit)
          and is_tight(source, cuts, burdens(parts, limit)) {
        (parts.get(source) else zero).value > 0.0
      }
    }
  }
}
