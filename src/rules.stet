// The rules that `State.rules` runs after every change. Each `proved require` also has the prover
// show that no change can break its rule. A rule's working is a method of the state after the
// change, which reads only the rows that differ from those `before` it.
part of state

// ## What staff may change

fn keep_rules_for_staff(before: State, after: State, edit tx: saved_state.Tx, reader: Reader) {
  is_planner = tx.role >= Role.planner.rank()

  kept_names = tx.keeps_rule(
    "only a planner sets someone else's name",
    is_planner or after.sets_only_own_name(before, tx.user_id),
  )
  proved require kept_names

  kept_hotel =
    tx.keeps_rule("only a planner sets up the hotel", is_planner or after.has_same_hotel(before))
  proved require kept_hotel

  kept_roster = tx.keeps_rule(
    "only a planner changes a shift",
    is_planner or is_unchanged(after.roster, before.roster),
  )
  proved require kept_roster

  kept_requests = tx.keeps_rule(
    "only you or a planner can change your request",
    is_planner or after.changes_only_own_requests(before, tx.user_id),
  )
  proved require kept_requests

  kept_breaks = tx.keeps_rule(
    "a published break changes only through a planner",
    is_planner
      or (after.moves_nobody(before, reader) and after.adds_own_break(before, reader, tx.user_id)),
  )
  proved require kept_breaks

  kept_hour = tx.keeps_rule(
    "an hour after sunset, only a planner can add a break",
    is_planner or after.joins_in_time(before, tx.now),
  )
  proved require kept_hour
}

// `all_changes` tests each row that was added, edited or removed, so this passes only if none was.
fn is_unchanged<K: store.SavedKey, V: Copy + Equal + Owned, By: store.Indexes<K, V>>(
  after: store.Table<K, V, store.InMemory, By>,
  before: store.Table<K, V, store.InMemory, By>,
) -> Bool {
  after.all_changes(before, (_, _, _) => false)
}

fn State.sets_only_own_name(self, before: State, user_id: Str) -> Bool {
  @names.all_changes(before.names, (person_id, _, _) => person_id == user_id)
}

fn State.has_same_hotel(self, before: State) -> Bool {
  @zone == before.zone
    and is_unchanged(@days, before.days)
    and is_unchanged(@desks, before.desks)
    and is_unchanged(@postings, before.postings)
    and is_unchanged(@without_accounts, before.without_accounts)
}

fn State.changes_only_own_requests(self, before: State, user_id: Str) -> Bool {
  @requests.all_changes(before.requests, (key, _, _) => key.1 == user_id)
}

// Each rota that changed is published, and has one more break, which is the user's.
fn State.adds_own_break(self, before: State, reader: Reader, user_id: Str) -> Bool {
  @rotas.all_changes(before.rotas, (key, _, _) => {
    before.is_published(key.0)
      and @read_rota(reader, key.0, key.1) is some(new_rota)
      and before.read_rota(reader, key.0, key.1)?.breaks.size == new_rota.breaks.size - 1
      and new_rota.breaks.last()?.person_id == user_id
  })
}

// Otherwise asking at night would earn hours of waiting. The hour is written out because the code
// goes by `Evening.last_call`, and a rule that did too would share any slip in it.
fn State.joins_in_time(self, before: State, now: Moment) -> Bool {
  @rotas.all_changes(before.rotas, (key, _, _) => {
    @days.get(key.0) is some(day)
      and @zone.local(now).minutes_into(key.0) <= day.evening.start_of(0) + 60
  })
}

// ## What holds for planners too

fn keep_rules_for_everyone(before: State, after: State, edit tx: saved_state.Tx, reader: Reader) {
  // Otherwise one person's breaks and minutes could pass to another, even on a day that's over.
  kept_people = tx.keeps_rule(
    "nobody's name is replaced or removed",
    after.names.all_old_rows(before.names, _ => false),
  )
  proved require kept_people

  kept_places = tx.keeps_rule(
    "a late request never displaces anyone",
    after.has_no_new_request(before) or after.moves_nobody(before, reader),
  )
  proved require kept_places

  kept_limit = tx.keeps_rule(
    "a change to published breaks leaves their limit alone",
    after.changes_limit_apart(before, reader),
  )
  proved require kept_limit

  today = before.zone.local(tx.now).date
  kept_past = tx.keeps_rule("a day that's over never changes", after.has_same_past(before, today))
  proved require kept_past

  kept_date = tx.keeps_rule("a day that's over stays over", after.zone.local(tx.now).date >= today)
  proved require kept_date
}

// Each rota has the limit and all the breaks that it had.
fn State.moves_nobody(self, before: State, reader: Reader) -> Bool {
  @rotas.all_changes(before.rotas, (key, _, _) => {
    @read_rota(reader, key.0, key.1) is some(new_rota)
      and before.read_rota(reader, key.0, key.1) is some(old_rota)
      and new_rota.extends(old_rota)
  })
}

// No request is made or changed, though some may be withdrawn.
fn State.has_no_new_request(self, before: State) -> Bool {
  @requests.all_changes(before.requests, (_, _, request) => request is none)
}

// A published rota keeps either its limit or its breaks. Otherwise a move could make room for
// itself by raising the limit.
fn State.changes_limit_apart(self, before: State, reader: Reader) -> Bool {
  @rotas.all_changes(before.rotas, (key, _, _) => {
    if not before.is_published(key.0) or not @is_published(key.0) { return true }
    old_rota = before.read_rota(reader, key.0, key.1) else return true
    new_rota = @read_rota(reader, key.0, key.1) else return true
    (new_rota.limit == old_rota.limit and new_rota.has_usual_limit == old_rota.has_usual_limit)
      or new_rota.breaks == old_rota.breaks
  })
}

fn State.has_same_past(self, before: State, today: time.Date) -> Bool {
  @days.all_changes(before.days, (date, _, _) => date >= today)
    and @roster.all_changes(before.roster, (key, _, _) => key.0 >= today)
    and @requests.all_changes(before.requests, (key, _, _) => key.0 >= today)
    and @rotas.all_changes(before.rotas, (key, _, _) => key.0 >= today)
}
