// What the server saves, and the rules that it follows. Rows are held in memory, and each change is
// synced to a log on disk before the reply is sent.
import server/members
import server/private_rows { Private }
import server/saved_state
import server/store
import ./model { Swap, max_swaps_per_host }
import ./roles { Role }
import ./swap_rules

// A form shows the message that follows each `where`.
pub type UserName = Text
  where not it.is_blank() and it.char_count() <= 100, "Enter a name of up to 100 characters."

pub data SwapIndexes {
  person: store.Index<Text>,
  host: store.Index<Text>,
  invite_code: store.Index<Text>,
}

pub SwapIndexes is store.Indexes<Text, Private<Swap>> {
  fn add_keys(edit self, _id: Text, stored: Private<Swap>) {
    swap = stored.read_for_index(@person)
    @invite_code.add_unique(swap.invite_code)
    @host.add(swap.host_id)
    @person.add(swap.host_id)
    for cook in swap.cooks {
      if cook.id != swap.host_id { @person.add(cook.id) }
    }
  }
}

pub type State {
  // By user id. Show these to others, and not email addresses.
  pub names: store.Table<Text, UserName> = store.Table(),

  // By id. Only access.stet and the rules below can look inside one.
  pub swaps: store.Table<Text, Private<Swap>, store.InMemory, SwapIndexes> = store.Table(),
}

pub fn State.add_swap(edit self, id: Str, take swap: Swap) {
  @swaps.insert(id, Private(copy swap.host_id, swap))
}

pub fn State.save_swap(edit self, id: Str, take swap: Swap) {
  claim identical(@saved_swap(id), some(old swap)) and @swaps.differs_only_at(old @swaps, id)

  @swaps.put(id, Private(copy swap.host_id, swap))
}

// For claims to say what's stored. Code can't call it.
pub spec fn State.saved_swap(self, id: Str) -> Swap? { opened(try @swaps.row(id)) }

pub State is store.Tables

pub const database = saved_state.Database<State>.new()

// Users sign in with an email address that they've shown is theirs. Their session is in a cookie.
pub const store_options: saved_state.Options = saved_state.Options {
  members: members.Options {
    token_transport: :cookie,
    names: :confirmed_emails,
    // So that an admin who leaves can be removed by another. Any admin can then demote or disable
    // the rest, so say that in your README.
    top_role: Role.admin.rank(),
  },
}

pub State is saved_state.Stored {
  keeps_members = true
  keeps_jobs = true
  staff_role = Role.staff.rank()  // The lowest rank for an export that takes `Staff`.

  // This runs after every change, whichever mutation, job or sign-up made it. If a rule is broken,
  // nothing is saved. To add a rule, copy one of these, and test it in state.tests.
  fn rules(before: State, after: State, edit tx: saved_state.Tx) {
    // A new table won't compile until it's listed here. Give it a rule, or write `name: _`.
    State { names, swaps } = after

    only_own_name = names.all_changes(before.names, (member_id, _, _) => member_id == tx.user_id)
    tx.guard_rule(
      "only staff can set someone else's name",
      only_own_name or tx.role >= Role.staff.rank(),
    )

    is_host = swaps.all_changes(before.swaps, (_, old_row, new_row) => match (old_row, new_row) {
      (some(row), none) | (none, some(row)) => opened(row).host_id == tx.user_id
      else => true
    })

    kept_is_host = tx.keeps_rule("only its host starts or deletes a swap", is_host)
    proved require kept_is_host

    // Only a new swap is tested, so a host who is over the limit can still run the ones they have.
    within_swap_limit = swaps.all_changes(before.swaps, (_, old_row, _) => {
      old_row is not none or swaps.count_by(it => it.host, tx.user_id) <= max_swaps_per_host
    })

    kept_within_swap_limit = tx.keeps_rule("nobody hosts too many swaps", within_swap_limit)
    proved require kept_within_swap_limit

    hosts_only =
      after.all_swaps(before, (was, now) => swap_rules.only_host_runs_it(was, now, tx.user_id))
    kept_hosts_only = tx.keeps_rule("only its host runs a swap", hosts_only)
    proved require kept_hosts_only

    own_choices =
      after.all_swaps(before, (was, now) => swap_rules.only_own_choices(was, now, tx.user_id))
    kept_own_choices =
      tx.keeps_rule("nobody enters or changes a dish or a tick for someone else", own_choices)
    proved require kept_own_choices

    by_link = after.all_swaps(before, swap_rules.newcomers_have_the_link)
    kept_by_link = tx.keeps_rule("nobody joins without the swap's current link", by_link)
    proved require kept_by_link

    within_cook_limit = after.all_swaps(before, swap_rules.does_not_overfill)
    kept_within_cook_limit = tx.keeps_rule("nobody joins a full swap", within_cook_limit)
    proved require kept_within_cook_limit

    in_order = after.all_swaps(before, swap_rules.keeps_the_order)
    kept_in_order = tx.keeps_rule("cooks stay in the order that they joined", in_order)
    proved require kept_in_order

    stays_closed = after.all_swaps(before, swap_rules.closing_is_final)
    kept_stays_closed =
      tx.keeps_rule("a closed list only changes by gaining allergens", stays_closed)
    proved require kept_stays_closed

    marks_late = after.all_swaps(before, swap_rules.marks_late_allergens)
    kept_marks_late =
      tx.keeps_rule("an allergen is late just when it was added after closing", marks_late)
    proved require kept_marks_late

    has_two = after.all_swaps(before, swap_rules.closes_with_two_cooks)
    kept_has_two = tx.keeps_rule("a list needs two cooks to close", has_two)
    proved require kept_has_two

    in_time = after.all_swaps(before, swap_rules.is_counted_in_time)
    kept_in_time = tx.keeps_rule("counts are corrected between closing and dealing", in_time)
    proved require kept_in_time

    // These two aren't proved, since a proof doesn't know that a new id differs from the old ones.
    ticks_lapse = after.all_swaps(before, swap_rules.versions_keep_their_recipe)
      and after.all_swaps(before, swap_rules.new_versions_start_unticked)
    tx.guard_rule("a dish that changes before closing loses its ticks", ticks_lapse)

    ends_link = after.all_swaps(
      before,
      (was, now) => swap_rules.removal_replaces_the_link(was, now, tx.user_id),
    )
    tx.guard_rule("removing a cook replaces the link", ends_link)

    own_packing =
      after.all_swaps(before, (was, now) => swap_rules.only_own_packing(was, now, tx.user_id))
    kept_own_packing = tx.keeps_rule("only its cook checks things off a packing list", own_packing)
    proved require kept_own_packing

    has_deal = after.all_swaps(before, swap_rules.is_packed_after_dealing)
    kept_has_deal = tx.keeps_rule("nothing is checked off until there's a deal", has_deal)
    proved require kept_has_deal

    same_way = after.all_swaps(before, swap_rules.deal_keeps_its_way)
    kept_same_way = tx.keeps_rule("the way only changes while there's no deal", same_way)
    proved require kept_same_way

    by_its_way = after.all_swaps(before, swap_rules.is_dealt_by_its_way)
    kept_by_its_way =
      tx.keeps_rule("a closed list is dealt by its way, and a deal is never altered", by_its_way)
    proved require kept_by_its_way
  }

  // These are also tested on every saved row, when a release that changes them starts.
  fn invariants(before: State, after: State, edit checks: saved_state.Checks) {
    one_each = after.all_saved_swaps(before, swap_rules.has_one_dish_each)
    kept_one_each = checks.keeps_rule("a cook has one dish in a swap", one_each)
    proved require kept_one_each

    lists_late = after.all_saved_swaps(before, swap_rules.lists_late_allergens)
    kept_lists_late =
      checks.keeps_rule("a late allergen is in its recipe, and an open list has none", lists_late)
    proved require kept_lists_late

    rooms_fit = after.all_saved_swaps(before, swap_rules.rooms_are_within_promises)
    kept_rooms_fit = checks.keeps_rule("nobody has room for more than they promise", rooms_fit)
    proved require kept_rooms_fit

    is_fair = after.all_saved_swaps(before, swap_rules.is_dealt_fairly)
    kept_is_fair =
      checks.keeps_rule("a deal follows the ticks and the counts, and loses no portion", is_fair)
    proved require kept_is_fair

    is_complete = after.all_saved_swaps(before, swap_rules.is_dealt_completely)
    kept_is_complete =
      checks.keeps_rule("no box is short while a dish that its cook ticked is spare", is_complete)
    proved require kept_is_complete
  }
}

// Tests each swap that has changed. A new one is compared with one that nobody has joined.
fn State.all_swaps(self, before: State, rule: fn(Swap, Swap) -> Bool) -> Bool {
  @swaps.all_changes(before.swaps, (_, old_row, new_row) => {
    now = opened(new_row else return true)
    if old_row is some(was) { return rule(opened(was), now) }
    rule(
      Swap {
        host_id: now.host_id,
        details: now.details,
        invite_code: now.invite_code,
        way: now.way,
      },
      now,
    )
  })
}

// Tests that no swap has begun to break the rule. At a start every row is new, so all have to pass.
fn State.all_saved_swaps(self, before: State, rule: fn(Swap) -> Bool) -> Bool {
  @swaps.all_changes(before.swaps, (_, old_row, new_row) => {
    rule(opened(new_row else return true)) or (old_row is some(was) and not rule(opened(was)))
  })
}

fn opened(stored: Private<Swap>) -> read Swap {
  stored.read(private_rows.read_as(stored.owner)) else panic("its owner can always read a row")
}
