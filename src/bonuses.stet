// The points for a finished page, which are paid at midnight, and the leaderboard.
import error
import json { Json }
import server/http { Request, SignedIn }
import server/jobs
import server/saved_state { Tx }
import server/verbs { Verbs }
import ./days { Midnight }
import ./paging { Paged, paged, PageQuery }
import ./state { Award, AwardId, database, State, StickerSet }

pub fn add_routes(edit router: http.Router<Text>) {
  router.read("GET /leaderboard", list_leaders)
  router.background(() => jobs.when_due(database, s => s.awards.times(it => it.due), pay))
}

// Awards the page that a sticker was just pasted on, by hand or on arrival, if that finished it.
//
// `earlier` is the state as this change found it. That's searched first, since a table that has had
// a whole night's edits takes ten times as long.
pub fn award_after_paste(
  edit state: State,
  earlier: State,
  collector: Str,
  sticker: Str,
  due: Midnight,
) {
  (set_id, set) = state.set_of(sticker)
  award_one_page(edit state, earlier, collector, set_id, set, due)
}

// Awards every collector's page of a set that just gained an extra, if it lacked only that sticker.
pub fn award_after_extra(edit state: State, set_id: Str, set: StickerSet, due: Midnight) {
  proved require identical(state.sets.row(set_id), some(set))

  earlier = copy state
  collectors = state.collectors.all().keys()
  for done, collector in collectors {
    invariant only_awards_full_pages(earlier, earlier, state, due)
    invariant every id: AwardId {
      id.1 == set_id or identical(state.awards.row(id), earlier.awards.row(id))
    }

    invariant every at in 0..done {
      if is_full(earlier, state, collectors[at], set) {
        state.awards.row((collectors[at], set_id)) is not none
      }
    }

    award_one_page(edit state, earlier, collector, set_id, set, due)
  }
}

// Both of those end here. It does nothing unless the page is finished and has no bonus yet.
fn award_one_page(
  edit state: State,
  earlier: State,
  collector: Str,
  set_id: Str,
  set: StickerSet,
  due: Midnight,
) {
  if state.awards.has((collector, set_id)) { return }  // Two arrivals can finish one page.

  is_finished = set.stickers.all(each => {
    not set.needs(each.id)
      or earlier.has_pasted(collector, each.id)
      or state.has_pasted(collector, each.id)
  })

  if not is_finished { return }

  award = Award { winner: collector, points: set.bonus, night: due.date, due: due.moment }
  state.awards.insert((collector, set_id), award)
}

fn pay(edit state: State, edit tx: Tx, id: AwardId) {
  award = state.awards.get(id) else panic("a row that's due is there")
  due = award.due else panic("an award that's due isn't paid")

  // The clock may have been set back since this was found to be due. It's tried again later.
  if tx.now < due { fail error.other("the bonus isn't due yet") }

  var winner = state.collector(award.winner)
  winner.points += award.points
  state.collectors.put(award.winner, winner)
  state.awards.put(id, Award { ..award, due: none })
}

data Leader is Json { rank: Int, name: Text, points: Int }

// Collectors with the same points share a rank.
fn list_leaders(_: SignedIn<Text>, request: Request, query: PageQuery) -> Paged<Leader> {
  database.read(request, state => {
    leaders = state.collectors.all_by(it => it.standing)
    paged(leaders.page(query.from, query.limit, (_, collector) => Leader {
      rank: state.collectors.all_by(it => it.standing).before(-collector.points).count() + 1,
      name: collector.name,
      points: collector.points,
    }))
  })
}

pub spec fn is_full(earlier: State, state: State, collector: Str, set: StickerSet) -> Bool {
  every sticker in set.stickers {
    set.extras.has(sticker.id)
      or earlier.is_in_album(collector, sticker.id)
      or state.is_in_album(collector, sticker.id)
  }
}

// Each award that has changed is a new one for a full page, and is due at this midnight.
pub spec fn only_awards_full_pages(
  earlier: State,
  before: State,
  after: State,
  due: Midnight,
) -> Bool {
  every id: AwardId {
    if not identical(after.awards.row(id), before.awards.row(id)) {
      before.awards.row(id) is none
        and after.awards.row(id) is some(award)
        and after.sets.row(id.1) is some(set)
        and award.winner == id.0
        and award.points == set.bonus
        and award.night == due.date
        and award.due == due.moment
        and is_full(earlier, after, id.0, set)
    }
  }
}
