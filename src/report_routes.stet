// The reports. Each is worked out afresh from all of the records, as they stood at one moment.
import error
import server/http
import server/verbs { Verbs }
import ./access { Bearer, Member }
import ./birds { BirdId }
import ./burrow { Burrow }
import ./calendar { Season, season_of }
import ./occupancy { Occupancy }
import ./pairings { Pairing }
import ./parents { Parentage }
import ./partnerships { PartnerChange, Partnership }
import ./records
import ./reports { Report, report }
import ./sightings { Sighting }
import ./unsettled { Unsettled }

pub fn add_routes(edit router: http.Router<Bearer>) {
  router.with(records.whole_colony, group => {
    group.read("GET /sightings", list_sightings)
    group.read("GET /pairings", list_pairings)
    group.read("GET /partnerships", list_partnerships)
    group.read("GET /partner-changes", list_changes)
    group.read("GET /occupancy", list_occupancy)
    group.read("GET /chicks", list_chicks)
    group.read("GET /unsettled", list_unsettled)
  })
}

// A conclusion is listed if it involves all that's given here.
data Filter is http.Query { bird: BirdId? = none, burrow: Burrow? = none, season: Season? = none }

// A period involves each season from its first to its last, even one with no news.
data Span { first: Season, last: Season }

fn only(season: Season) -> Span { Span { first: season, last: season } }

fn Filter.allows(self, involved: [BirdId], burrows: [Burrow], span: Span) -> Bool {
  if @bird is some(bird) and not involved.has(bird) { return false }
  if @burrow is some(burrow) and not burrows.has(burrow) { return false }
  if @season is some(season) and not (span.first <= season <= span.last) { return false }
  true
}

fn list_sightings(member: Member, request: http.Request, filter: Filter) -> Report<Sighting> {
  // Unfiltered, this would be every reading that was ever entered.
  error.check(filter != Filter {}, "Give a bird, a burrow or a season.")
  report(member, request, colony => colony.conclude().sightings.filter(sighting => {
    involved: List<BirdId> = if sighting.identity is :identified(known) { [known.bird] } else { [] }
    filter.allows(involved, [sighting.burrow], only(season_of(sighting.date)))
  }))
}

fn list_pairings(member: Member, request: http.Request, filter: Filter) -> Report<Pairing> {
  report(member, request, colony => {
    colony.conclude().pairings
      .filter(pair => filter.allows(pair.birds, pair.burrows, only(pair.season)))
  })
}

fn list_occupancy(member: Member, request: http.Request, filter: Filter) -> Report<Occupancy> {
  report(member, request, colony => colony.conclude().occupancy.filter(period => {
    span = Span { first: season_of(period.first_seen), last: season_of(period.last_seen) }
    filter.allows([period.bird], [period.burrow], span)
  }))
}

// A bird finds its own parents, and the chicks that it's likely to have had.
fn list_chicks(member: Member, request: http.Request, filter: Filter) -> Report<Parentage> {
  report(member, request, colony => colony.conclude().chicks.filter(chick => {
    burrows: List<Burrow> = if chick.burrow is some(burrow) { [burrow] } else { [] }
    filter.allows(chick.likely_parents + [chick.chick], burrows, only(chick.season))
  }))
}

fn list_unsettled(member: Member, request: http.Request, filter: Filter) -> Report<Unsettled> {
  report(member, request, colony => {
    unsettled.find_unsettled(colony.flock, colony.rulings, colony.conclude()).filter(item => {
      filter.allows(item.adults.map(adult => adult.bird), [item.burrow], only(item.season))
    })
  })
}

// For what isn't tied to a burrow.
data BirdFilter is http.Query { bird: BirdId? = none, season: Season? = none }

fn BirdFilter.allows(self, involved: [BirdId], span: Span) -> Bool {
  Filter { bird: @bird, season: @season }.allows(involved, [], span)
}

fn list_partnerships(
  member: Member,
  request: http.Request,
  filter: BirdFilter,
) -> Report<Partnership> {
  report(member, request, colony => colony.conclude().partnerships.filter(pair => {
    filter.allows(pair.birds, Span { first: pair.first_season, last: pair.last_season })
  }))
}

fn list_changes(
  member: Member,
  request: http.Request,
  filter: BirdFilter,
) -> Report<PartnerChange> {
  report(member, request, colony => {
    colony.conclude().partner_changes
      .filter(change => filter.allows([change.bird], only(change.season)))
  })
}
