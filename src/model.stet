// A swap as it's saved. All of it is one row, so that a rule can see the whole of any change.
import calls
import time
import ../share/food { Allergen, Batch, Note, Room }
import ../share/ways { Way }
import ./dealing { Count, Deal, Entry }

pub const max_cooks = 30

// Anyone can make an account, so one mustn't be able to fill the server. This is nearly four years
// of weekly swaps.
pub const max_swaps_per_host = 200

// A form shows the message that follows each `where`.
pub type Title = Text
  where not it.is_blank() and it.char_count() <= 60, "Enter a name of up to 60 characters."

pub type Place = Text where it.char_count() <= 120, "Keep this to 120 characters."

pub data Details {
  title: Title,
  day: time.Date,
  starts: time.TimeOfDay? = none,
  place: Place = "",
  note: Note = "",
}

// Someone who brings a dish, with all of their choices.
pub data Cook {
  id: Text,  // their account's
  batch: Batch,
  version: Text,  // An edit to the recipe renews this, so a tick can say which one it was for.
  ticks: Map<Text, Text> = Map(),  // the version that they ticked, by its cook's id
  joined_with: Text = "",  // the code in the link that they used, since a rule can't see a request
  late_allergens: List<Allergen> = [],  // those of the recipe's that were added after closing
  room: Room? = none,  // what they have room for, if they've said
}

pub fn Cook.has_ticked(self, other: Cook) -> Bool { @ticks.get(other.id) == other.version }

// This is for a closed list. The version stays, so the dish keeps its ticks.
pub fn Cook.add_late_allergens(edit self, found: [Allergen]) {
  claim every allergen: Allergen {
    @batch.recipe.allergens.has(allergen)
      == (found.has(allergen) or (old @batch).recipe.allergens.has(allergen))
  }

  listed = @batch.recipe.allergens
  added = Allergen.all.filter(it => found.has(it) and not listed.has(it))
  if added.is_empty() { return }
  @late_allergens += added

  // A saved list may have repeats, so appending to it could take it over its limit.
  @batch.recipe.allergens = Allergen.all.filter(it => listed.has(it) or added.has(it))
}

// A deal's seats are places in the swap's `cooks`, where nobody moves once it's closed.
pub type Stage = open | closed | dealt(Deal)

pub data Swap {
  host_id: Text,
  details: Details,
  invite_code: Text,
  cooks: List<Cook> = [],  // in the order that they joined
  stage: Stage = :open,
  counts: Map<Text, Count> = Map(),  // the host's corrections, by cook's id
  packed: Map<Text, List<Text>> = Map(),  // whose dishes each cook has checked off their list
  way: Way = :rounds_only,  // This default is for swaps that were saved before there were trades.
}

pub fn Swap.seat_of(self, cook_id: Str) -> Size? {
  claim if result is some(seat) { @cooks.get(seat)?.id == cook_id } else { not @has_cook(cook_id) }

  @cooks.find_where(cook => cook.id == cook_id)
}

pub fn Swap.has_cook(self, cook_id: Str) -> Bool {
  claim result == any cook in @cooks { cook.id == cook_id }  // The rules rely on this too.

  @cooks.any(cook => cook.id == cook_id)
}

pub fn Swap.check_open(self) {
  if @stage is not :open {
    fail calls.invalid("The host has closed the list, so dishes and ticks can't change.")
  }
}

// What the cook promised, unless the host has corrected it.
pub fn Swap.brought_by(self, cook: Cook) -> Count { @counts.get(cook.id) else cook.batch.portions }

// What a deal goes by.
pub fn Swap.entries(self) -> List<Entry> {
  // The deal and the rule that judges it both call this, so only these claims would notice a slip.
  claim result.size == @cooks.size
  claim every seat, cook in @cooks {
    result[seat].brought == (@counts.get(cook.id) else cook.batch.portions)
      and result[seat].room == cook.room
      and every dish, other in @cooks {
        result[seat].ticked.has(dish) == (cook.ticks.get(other.id) == other.version)
      }
  }

  @cooks.map(cook => Entry {
    brought: @brought_by(cook),
    ticked: @seats_ticked_by(cook),
    room: cook.room,
  })
}

pub fn Swap.seats_ticked_by(self, cook: Cook) -> List<Int> {
  claim never panics

  // `closed_list_keeps_its_entries` goes by this to compare two swaps.
  claim result == range_list(0, @cooks.size).filter(seat => cook.has_ticked(@cooks[seat]))

  List.filled_by(@cooks.size, seat => Int(seat)).filter(seat => cook.has_ticked(@cooks[seat]))
}
