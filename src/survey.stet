// Brings an older build's data up to date, before the server listens. There's no caller here, so
// package.stet lets this module use no part of the state but the survey.
import server/rules
import ./state { database, State }

// Finds the stats of the facts that an older build stored. It goes on from where it was stopped,
// and once it has finished, it never writes again.
pub fn survey_stats() {
  claim if succeeds { last State.is_surveyed(_) returned true }

  while not database.state().is_surveyed() {
    database.change(rules.no_caller(), (state, _) => state.survey_more())
  }
}
