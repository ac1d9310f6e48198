// What a collector wakes to: the night's swaps and page bonuses.
import json { Json }
import time { Date }
import server/http { Request, SignedIn }
import server/verbs { Verbs }
import ./days
import ./state { database, State }
import ./views { SwapView }

pub fn add_routes(edit router: http.Router<Text>) { router.read("GET /morning", show) }

data BonusView is Json { set: Text, points: Int }

data Morning {
  date: Date,
  swaps: List<SwapView>,
  bonuses: List<BonusView>,
  opened_packet: Bool,
  earlier: Date?,  // the last morning before this one that had news, for someone who's been away
}

Morning is Json { writes_null = true }

data Asked is http.Query { date: Date? = none }

fn show(caller: SignedIn<Text>, request: Request, asked: Asked) -> Morning {
  date = asked.date else days.date_at(Clock.now())
  database.read(request, state => morning_of(state, caller.id, date))
}

fn morning_of(state: State, collector: Str, date: Date) -> Morning {
  swaps = state.swaps.all_with_key(it => it.giver, (collector, date)).to_list()
  paid = state.awards.all().under(collector).to_list().filter(((_, award)) => award.is_paid())

  last_swap = state.swaps
    .all_by(it => it.giver)
    .under(collector)
    .before((collector, date))
    .reversed()
    .limit(1)
  nights = last_swap.values().map(swap => swap.night) + paid.map(((_, award)) => award.night)
  Morning {
    date,
    swaps: swaps.map((((moved, _), swap)) => views.swap(state, moved, swap)),
    bonuses: paid.filter_map((((_, set), award)) => {
      if award.night == date { BonusView { set, points: award.points } } else { none }
    }),
    opened_packet: state.packets.has((collector, date)),
    earlier: nights.filter(night => night < date).max(),
  }
}
