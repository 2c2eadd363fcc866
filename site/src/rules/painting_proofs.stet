// Rules that compare several calls. These functions exist only to be proved, and nothing runs them.
part of painting

// However alike the trials are, a question that was asked in two tabs costs only one of them.
pub fn a_second_yes_strikes_nothing(take painting: Painting, area: AreaId, position: Int) -> Bool {
  require 0 <= position < painting.trials_on(area).size
  claim result

  shown = painting.trials_on(area).list()
  _ = painting.strike(area, position, shown)
  _ = painting.strike(area, position, shown)
  painting.trials_on(area) == shown[..position] + shown[position + 1..]
}
